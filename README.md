# What's Happening Upstairs

A watching game for the terminal. You keep a kiosk in an underground shopping street, and the
passersby are your only evidence of the town above.
