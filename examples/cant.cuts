# Take boards off two sides, and then saw the square-edged cant between them.
kerf 3
cut left at 113
saw left 25
cut right at 113
saw right 25
cut top at 110
saw top 34 x 6
