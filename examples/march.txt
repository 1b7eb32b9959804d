Statement for donor 17
  Sold        Shop  Department  Price  Discount  Refund  Raised
  2026-03-02     1  books        2.00     -0.34    0.00    1.66
  2026-03-02     1  clothes     12.00     -1.20  -10.80    0.00  returned 2026-03-05
  Total                                                    1.66

Statement for donor 23
  Sold        Shop  Department  Price  Discount  Refund  Raised
  2026-03-02     1  books        2.00     -0.33    0.00    1.67
  2026-03-02     1  toys         3.00     -0.30    0.00    2.70
  2026-03-02     1  shoes        8.00      0.00    0.00    8.00
  Total                                                   12.37

Statement for donor 31
  Sold        Shop  Department  Price  Discount  Refund  Raised
  2026-03-02     2  shoes        8.00      0.00    0.00    8.00
  2026-03-02     2  homeware    15.00      0.00    0.00   15.00
  Total                                                   23.00

Unmatched refunds
  Refunded                           Tag     Department  Amount  Reason
  2026-03-05 shop 1 till 1 basket 2  no tag  shoes         8.00  could be donor 23's or donor 31's
  2026-03-05 shop 1 till 1 basket 3  no tag  music         1.00  no sale is left that fits

Summary
  Donors                                        37.03
  Unattributed                                  -4.53
    Untagged goods                        5.67
    Unmatched refunds                    -9.00
    Refunds beyond what an item earned   -1.20
    Voids that canceled no item           0.00
    Discounts beyond their goods' price   0.00
  Net takings, as the old reader agrees         32.50
