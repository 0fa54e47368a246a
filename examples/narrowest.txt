Reading packet for section 3(1)(b)
Example Tenancies Act
References are followed to depth 1.

[1] section 3 (under Part 2 Deposits)

> 3.  Return of deposit
>     (1) Within 14 days after a tenancy ends, the landlord must—
>         [...]
>         (b) make a claim under section 4(1),
>         unless the parties agree otherwise in writing.
>     [...]

Why it is here
- section 3(1): its words introduce or complete what is quoted from it.
- section 3(1)(b): you asked for it.

[2] section 1 (under Part 1 General)

> 1.  Interpretation
>     In this Act—
>     [...]
>     “home” means a building that is let as a residence;
>     “landlord” includes an agent who manages a home;
>     [...]

Why it is here
- section 1: its words introduce or complete what is quoted from it.
- section 1, definition of “home”: it defines “home” for the whole law (no
  scope is marked). The term is used in section 1, definition of “landlord”.
- section 1, definition of “landlord”: it defines “landlord” for the whole law
  (no scope is marked). The term is used in section 3(1).

[3] section 2 (under Part 2 Deposits)

> 2.  Counting time
>     In this Part, “day” does not include a holiday under the Holidays Act.

Why it is here
- section 2: it defines “day” for Part 2. The term is used in section 3(1). It
  is narrower than section 1, definition of “day”.

[4] section 4 (under Part 2 Deposits)

> 4.  Claims
>     (1) A claim must give the details in the Schedule.
>     [...]

Why it is here
- section 4(1): it is referred to in section 3(1)(b).

References not followed
- “Holidays Act” </akn/xx/act/1990/4>, in section 2: it points outside this
  file.
- “the Schedule” <#att_1>, in section 4(1): it is beyond depth 1.
