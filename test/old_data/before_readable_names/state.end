
2771374671 9181 8 2 5328
