drop lowest: 1
drop highest: 1
element 2A: multiplier 1 base 3
component Skills: multiplier 2

tie-break: component
