<?xml version="1.0" encoding="UTF-8"?>
<!-- An invented law, for trying the wording option. It marks no scopes and no references. -->
<akomaNtoso xmlns="http://docs.oasis-open.org/legaldocml/ns/akn/3.0">
  <act name="act">
    <preface><p><docTitle>Example Repairs Act</docTitle></p></preface>
    <body>
      <section>
        <num>1.</num>
        <content><p>In this Act, “<def>day</def>” includes a Sunday.</p></content>
      </section>
      <part>
        <num>Part 2</num><heading>Repairs</heading>
        <section>
          <num>2.</num>
          <content><p>In this Part, “<def>day</def>” means Monday to Friday.</p></content>
        </section>
        <section>
          <num>3.</num>
          <intro><p>Within 5 days of a request, a landlord must—</p></intro>
          <paragraph><num>(a)</num><content><p>inspect the home, and</p></content></paragraph>
          <paragraph><num>(b)</num><content><p>mend any fault listed in section 4.</p></content></paragraph>
        </section>
        <section>
          <num>4.</num>
          <content><p>The faults are leaks, damp and broken locks.</p></content>
        </section>
        <section>
          <num>5.</num><heading>Hotels</heading>
          <content><p>Section 3 does not apply to a hotel.</p></content>
        </section>
      </part>
    </body>
  </act>
</akomaNtoso>
