2027-02-24 reallocated=10 temperature=33
2027-02-25 reallocated=10 temperature=34
2027-02-26 reallocated=11 temperature=35
2027-02-27 reallocated=13 temperature=33
2027-02-28 reallocated=16 temperature=34
2027-03-01 reallocated=21 temperature=35
