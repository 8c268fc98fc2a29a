kind,affects
regular,prices
opening,prices
closing,prices
sweep,prices
odd_lot,volume
average_price,volume
next_day,volume
