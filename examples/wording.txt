Reading packet for section 3(b)
Example Repairs Act
References are followed to depth 1.

[1] section 3 (under Part 2 Repairs)

> 3.  Within 5 days of a request, a landlord must—
>     [...]
>     (b) mend any fault listed in section 4.

Why it is here
- section 3: its words introduce or complete what is quoted from it.
- section 3(b): you asked for it.

[2] section 2 (under Part 2 Repairs)

> 2.  In this Part, “day” means Monday to Friday.

Why it is here
- section 2: it defines “day” for Part 2 (read from its wording). The term is
  used in section 3. It is narrower than section 1.

[3] section 4 (under Part 2 Repairs)

> 4.  The faults are leaks, damp and broken locks.

Why it is here
- section 4: it seems to be referred to in section 3(b).

References not followed
- None of those that were found.

Other references to this provision
- “Section 3”, in section 5, under “Hotels” (read from its wording).
