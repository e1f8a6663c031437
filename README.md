# cover
Picks a low-cost set of overlapping options that meets every need as often as required.
