// Puts the combining marks of streaming text in a consistent order.
