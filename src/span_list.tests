import ./samples { span }

expect parse_line("0 100", 100) == span(0, 100)
expect parse_line("  3 \t 7 \r", 100) == span(3, 7)
expect parse_line("3\t7\tGunnarr mælti 12", 100) == span(3, 7)
expect parse_line(each("", " \t", "# 3 7"), 100) is none

expect parse_line(each("3", "3 x", "-3 7", "3.5 7", "1 000 2 000"), 100) fails :not_two_numbers
expect parse_line("3 99999999999999999999", 100) fails :not_two_numbers
expect parse_line(each("7 7", "7 3"), 100) fails :empty
expect parse_line("3 101", 100) fails :past_the_end(100)
