# Equation Steps by Text

A TCP server that tutors pupils in linear equations, one text message at a time.
