month,sales
Jan,110
Feb,135
Mar,150
Apr,170
May,170
Jun,170
Jul,195
Aug,420
Sep,160
Oct,
Nov,-60
Dec,125
