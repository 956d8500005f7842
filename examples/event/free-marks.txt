# Cy was cut, and Eve withdrew.
competitor: Di
element 2A: 1 2 1
component Skills: 6.5 7 7.25

competitor: Bo
element 2A: 2 3 2
component Skills: 7.5 8 8.25

competitor: Ada
element 2A: 1 2 1
component Skills: 7.5 8 8.25
