# A forest oak that lost its low branches early, and sprouted one more when a storm let in the light.
species oak
length 1500
taper 20
lean 2 toward 300
seed 7

years 14 good
years 22 fair
rings 0.9 0.6 0.8 1.1   # Caterpillars stripped it four summers running.
years 10 lean
years 8 good
years 14 fair

branch at 330 facing 50 diameter 24 rise 40 died 11 shed 19
branch at 640 facing 250 diameter 30 rise 35 died 18 shed 34
branch at 1080 facing 170 diameter 64 rise 40
branch at 520 facing 355 diameter 14 rise 10 born 51
