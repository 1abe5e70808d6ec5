PGPÿÿ๕O้fXนา