# kite_winch

A Stet package that controls a kite line winch's payout and brake through a motor port.
