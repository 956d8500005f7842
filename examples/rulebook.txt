judges: 5
range element: -5 to 5 step 1
range component: 0 to 10 step 0.25

drop lowest: 1
drop highest: 1

element 3Lz: multiplier 0.59 base 5.90
element 2A: multiplier 0.33 base 3.30
component Skating skills: multiplier 1.67

round element product: half-away-from-zero
round component mean: half-away-from-zero
round component score: half-away-from-zero
