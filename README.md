# Hiking Across Pi

A terminal hiking game in which each hexadecimal digit of pi is a mountain's height.
