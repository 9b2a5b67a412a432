
394821758 24685 19 2 4647
