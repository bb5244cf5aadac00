# 14 Mill Lane
o north: clay pot with a bird guard
s stack: 9 in brick, unlined
s bend kitchen range parlour
s bedroom: bricked up

j range > kitchen > bend > stack > north
j parlour bedroom > stack

d stack: crack at 2.1 m
d stack: mortar missing below the pot
d kitchen: blocked by a nest
c stack bend kitchen parlour

o south: steel cowl
s liner stove: 150 mm steel
j south < liner < stove
c liner stove
