o north
s stack bend hearth
s cellar
j hearth > bend > stack > north
j hearth > stack
c stack
d bend: crack
