# Only two judges marked this jump.
competitor: Bo Chen
element 3Lz: 1 - - 2 -
component Skating skills: 7 7.25 7.5 7 7
