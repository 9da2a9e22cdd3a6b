fn span(first: Int, last: Int) -> Span { Span { first, last } }

expect span(0, 9).without([]) == [span(0, 9)]
expect span(0, 9).without([span(3, 4)]) == [span(0, 2), span(5, 9)]
expect span(0, 9).without([span(0, 4), span(2, 3), span(5, 8)]) == [span(9, 9)]
expect span(5, 9).without([span(0, 1), span(12, 13), span(20, 21)]) == [span(5, 9)]
expect span(5, 9).without([span(0, 20)]).is_empty()

expect span(0, 9).parts_in([]).is_empty()
expect span(0, 9).parts_in([span(1, 3), span(2, 4), span(5, 6)]) == [span(1, 6)]
expect span(5, 9).parts_in([span(0, 1), span(3, 6), span(8, 20)]) == [span(5, 6), span(8, 9)]
