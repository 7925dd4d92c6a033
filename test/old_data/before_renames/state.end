
4217211846 33210 15 2 5686
