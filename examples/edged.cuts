# Thick planks, sawn through and through, and then edged to stock widths.
kerf 3
edge 100 150 200
trim 300
cut top at 120
saw top 57 x 4
