
1719721288 10671 9 2 4781
