# The third judge gave no mark for Ada's 2A.
competitor: Ada Berg
element 3Lz: 2 3 1 3 2
element 2A: -1 -2 - -1 -3
component Skating skills: 8.25 8.5 8 8.25 9

competitor: Bo Chen
element 3Lz: 1 1 0 2 2
component Skating skills: 7 7.25 7.5 7 7
