ONLINE: 25 words (minimum 10), 7 days a run

Words         25 × ₦25.00    ₦625.00
Photos        4 × ₦150.00    ₦600.00
Featured    1 × ₦1,500.00  ₦1,500.00
Lagos                        ₦500.00
Ogun                         ₦150.00
Oyo                          ₦200.00
One run                    ₦3,575.00

2027-01-08                 ₦3,575.00
2027-01-15        15% off  ₦3,038.75
All runs                   ₦6,613.75

PRINT: 6 lines (minimum 3)

1 | **TO LET:** Newly built 3-bedroom
2 | flat in Ìkẹjà GRA, with borehole,
3 | prepaid meter and parking for
4 | two cars.
5 | ₦2,500,000 a year. Call Adé on
6 | 0803 123 4567.

Line 4 is short but costs a full line. One line fewer saves ₦855.00.

Lines       6 × ₦450.00  ₦2,700.00
Bold words   2 × ₦50.00    ₦100.00
Lagos                    ₦1,000.00
Ogun                       ₦300.00
Oyo                        ₦400.00
One run                  ₦4,500.00

2027-01-08               ₦4,500.00
2027-01-15      10% off  ₦4,050.00
All runs                 ₦8,550.00

TOTAL ₦15,163.75
