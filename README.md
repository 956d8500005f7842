# panelscore

Turns judges' marks into competition scores, using trimmed means and exact fractions.
