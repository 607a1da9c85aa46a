# changeover

A Stet package that compares two robot paint recipes field by field, and lists the steps that take a robot from one to the other.
