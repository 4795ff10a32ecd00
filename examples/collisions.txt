# Six crews plan on the same map. Each plan is sound alone.
ann begin
bob begin
cat begin
dan begin
eve begin
fay begin

# Ann hangs a new home on the spur.
ann home H4 5
ann add P3 H4 8
ann commit

# Bob takes the spur down, since he sees nothing on it.
bob remove P2 P3
bob check
bob commit

# Cat's new home would have fitted before Ann's.
cat home H5 5
cat add P1 H5 8
cat commit

# Dan and Eve each bring power to the spare pole, from different sides.
dan add P4 P5 10
dan commit
eve add P3 P5 10
eve commit

# Fay's plan collides with nobody's, so it's combined with theirs.
fay remove P1 H1
fay add P4 H1 8
fay commit
