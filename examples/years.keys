# The last day of one tax year.
DAY 2026-04-05 SHOP 1 TILL 1
17 TAG 300 TOYS  23 TAG 450 MUSIC  TOTAL

DAY 2026-04-06 SHOP 1 TILL 1
17 TAG 1200 CLOTHES  200 BOOKS  TOTAL
REFUND 450 MUSIC  TOTAL  # This is on donor 23's statement for the year before.

DAY 2027-04-05 SHOP 1 TILL 1
17 TAG 800 SHOES  TOTAL

# The first day of the year after.
DAY 2027-04-06 SHOP 1 TILL 1
REFUND 800 SHOES  TOTAL
