Survivor's pension of Ram Prasad from 2026-03-16 through 2026-08-31, in rupees
Under: Sample family pension scheme

Each person
  Mohan: due 0.00, held 2612.90, received 0.00
    to pay 0.00, to recover 0.00, in doubt 0.00
  Uma: due 22209.67, held 0.00, received 0.00
    to pay 22209.67, to recover 0.00, in doubt 0.00
  Sita: due 24822.58, held 0.00, received 0.00
    to pay 24822.58, to recover 0.00, in doubt 0.00

Documents holding up the decision
  Mohan: disability certificate, from 2026-08-14 to 2026-08-31

Each month
  2026-03: pension 4645.16
    Uma: due 2322.58, held 0.00
    Sita: due 2322.58, held 0.00
  2026-04: pension 9000.00
    Uma: due 4500.00, held 0.00
    Sita: due 4500.00, held 0.00
  2026-05: pension 9000.00
    Uma: due 4500.00, held 0.00
    Sita: due 4500.00, held 0.00
  2026-06: pension 9000.00
    Uma: due 4500.00, held 0.00
    Sita: due 4500.00, held 0.00
  2026-07: pension 9000.00
    Uma: due 4500.00, held 0.00
    Sita: due 4500.00, held 0.00
  2026-08: pension 9000.00, unallotted 0.01
    Mohan: due 0.00, held 2612.90
    Uma: due 1887.09, held 0.00
    Sita: due 4500.00, held 0.00
