# The refund's basket, and then the sale's, from the customer's receipt.
2026-03-05 shop 1 till 1 basket 2 from 2026-03-02 shop 2 till 1 basket 1
2026-03-05 shop 1 till 1 basket 3 from 2026-03-02 shop 1 till 1 basket 2 item 3  # keyed as music
