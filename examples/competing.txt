Reading packet for section 4(2)
Example Tenancies Act
References are followed to depth 0.

[1] section 4 (under Part 2 Deposits)

> 4.  Claims
>     [...]
>     (2) A claim may be made only for damage.
>     (3) In this section, “damage” excludes fair wear and tear.

Why it is here
- section 4(2): you asked for it.
- section 4(3): it defines “damage” for section 4. It ties for the uses listed
  under “Competing definitions”.

[2] section 5 (under Part 2 Deposits)

> 5.  Pets
>     In section 4, “damage” includes any wear caused by a pet.

Why it is here
- section 5: it defines “damage” for section 4. It ties for the uses listed
  under “Competing definitions”.

Competing definitions
- “damage”, in section 4(2): 2 definitions apply, and none is narrower than
  another. They are quoted from section 4(3); section 5.

References not followed
- “section 4” <#sec_4>, in section 5: it is beyond depth 0.
