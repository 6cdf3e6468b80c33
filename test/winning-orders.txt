plant cedar B1
plant red C1
plant cedar B2
plant red B3 C3
plant cedar A4
next
cut B8
plant apple B4
plant red C4
plant apple B5
plant red C5
fence C6
plant red C6
next
cut B2 A4 A5 B6
creek B5
plant red B2 A4
plant cedar A5 B6
plant red B7
fence C7
next
cut C2 B5 C5 A6
creek B5
plant cedar C2
plant red B5
plant apple C5
plant cedar A6
plant red C7 A8 B8
fence C8
next
creek C5
plant red C8 A9
next
cut B4 C4 C5
plant red B4
plant apple C4
plant red C5
fence A9
plant red A9
fence B9
next
cut B3
creek C5
plant cedar B3
plant red B9
fence C9
plant apple C9
fence A10
plant apple A10
next
fence B10
plant apple B10
fence C10
plant apple C10
next
fence A11
plant apple A11
fence B11
plant apple B11
next
creek C5
fence A12
plant apple A12
fence B12
plant apple B12
next
cut C2 B3 C9 A10
plant red C2 B3
plant apple B5
plant cedar C6
plant red C9 A10
fence B12
next
cut C1 B10
plant cedar C1
plant red B10
plant apple B12
fence A13
plant apple A13
fence C11
next
cut C7 A11
plant cedar C7
plant red A11
fence C12 B13 C13 A14
next
cut C5 C10
plant apple C5
plant red C10
plant apple A14
fence B14 C14 A15
next
cut B1
plant red B1
plant apple B13
fence B15 A16 B16 A17
next
cut C1 B11
plant red C1 B11
fence C13 B14 C14 B15
next
cut C6
plant red C6
plant apple C12
fence C14 A15 B15 A16
next
plant apple C13 B14 A15
fence B16
next
fence A17
next
next
cut A5 A6 B6 C7 C8 B12
plant red A5 A6 B6 C7
plant cedar C8
plant red B12
fence C13
plant apple C13
fence B14
plant apple B14
fence C14
plant apple C14
fence A15
next
cut A12
plant red A12
plant apple A15
fence B15 A16 B16
next
plant apple B15
fence A17
next
plant apple A16
next
next
cut A3 C4
plant red A3 C4
fence B16 A17
next
cut A2 C8
plant red A2 C8
next
plant apple B16
fence A17
next
next
next
