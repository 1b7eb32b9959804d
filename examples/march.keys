DAY 2026-03-02 SHOP 1 TILL 1
# Three books for 5.00. A fourth was rung up by mistake.
BUNDLE  17 TAG 200 BOOKS  23 TAG 200 BOOKS  31 TAG 250 BOOKS  200 BOOKS
VOID 250 BOOKS  500 BUNDLE  TOTAL
# A coat at the wrong price, and then 1.50 off the basket.
17 TAG 12000 CLOTHES CORRECT  17 TAG 1200 CLOTHES  23 TAG 300 TOYS  150 DISCOUNT  TOTAL
23 TAG 800 SHOES  TOTAL

DAY 2026-03-02 SHOP 2 TILL 1
31 TAG 800 SHOES  31 TAG 1500 HOMEWARE  TOTAL
17 TAG 4000 FURNITURE  CANCEL

DAY 2026-03-05 SHOP 1 TILL 1
REFUND 1200 CLOTHES  TOTAL        # Only donor 17's coat fits.
REFUND 800 SHOES  400 MUSIC  TOTAL  # These could be donor 23's or donor 31's.
REFUND 100 MUSIC  TOTAL           # Nothing like this was sold.
