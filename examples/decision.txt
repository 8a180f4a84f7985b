Survivor's pension of Ram Prasad on 2027-01-08
Under: Sample family pension scheme

Paid now
  Sita: 1/2, as widow or widower

Held
  Mohan: 1/2, as disabled child

Documents holding up the decision
  Mohan: disability certificate

Next in line
  after Mohan: Uma 1/2
  after Sita: Lav 1/4, Kush 1/4

Each relative
  Gita, wife: ineligible
    widow or widower: no (died on 2005-11-20)
  Mohan, son of Gita: pending
    child under 25: no (has reached the age limit)
    disabled child: awaits disability certificate
  Vijay, son of Gita: ineligible
    child under 25: no (has reached the age limit; earns Rs 24000.00 a month)
    disabled child: no (earns Rs 24000.00 a month; no disability claimed)
  Uma, daughter of Gita: eligible, behind Mohan
    child under 25: no (has reached the age limit)
    disabled child: no (no disability claimed)
    dependent daughter: yes
  Sita, wife: eligible
    widow or widower: yes
  Lav, son of Sita: eligible, behind Sita
    child under 25: yes
    disabled child: no (no disability claimed)
  Kush, son of Sita: eligible, behind Sita
    child under 25: yes
    disabled child: no (no disability claimed)
  Kamla, mother: pending, behind Mohan, Uma, Sita, Lav, Kush
    dependent mother: awaits dependency certificate
