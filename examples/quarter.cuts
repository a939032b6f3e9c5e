# Quarter sawing: split the log in four, and take boards from each quarter's two faces in turn.
kerf 3
cut top at -1.5 as upper
cut right at -1.5 as lower-right
saw top 30
saw right 30
saw top 30

load lower-right
saw left 30
saw top 30
saw left 30

load upper
cut right at -1.5 as upper-right
saw right 30
saw bottom 30
saw right 30

load upper-right
saw bottom 30
saw left 30
saw bottom 30
