
1144550783 29684 14 2 5280
