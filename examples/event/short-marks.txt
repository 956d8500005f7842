competitor: Ada
element 2A: 2 3 2
component Skills: 7.5 8 8.25

competitor: Bo
element 2A: 1 2 1
component Skills: 7.5 8 8.25

competitor: Cy
element 2A: 0 1 0
component Skills: 5.5 6 6.25

competitor: Di
element 2A: 1 2 1
component Skills: 6.5 7 7.25

competitor: Eve
element 2A: 0 1 0
component Skills: 6.5 7 7.25
