# The camera stopped at a nest, so it was sent down from the top as well.
o pot
s rise =4.5: brick
j rise > pot
c rise @0-1.2 ^0-0.8
d rise @1.2: nest
d rise ^0.2-0.5: crack
