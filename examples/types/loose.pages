type title
page
10 10 A
type title
10 22 B
type unused
  type   plain
10 34 {
type Italic_10.5-pt
page
page
10 10 C
type italic_10.5-pt
10 22 D
page
10 10 }
type No123456789o123456789o123456789abcdefghi
10 22 E
type plain
