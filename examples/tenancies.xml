<?xml version="1.0" encoding="UTF-8"?>
<!-- An invented law, for trying the command. -->
<akomaNtoso xmlns="http://docs.oasis-open.org/legaldocml/ns/akn/3.0">
  <act name="act">
    <preface><p><docTitle>Example Tenancies Act</docTitle></p></preface>
    <body>
      <part eId="part_1">
        <num>Part 1</num><heading>General</heading>
        <section eId="sec_1">
          <num>1.</num><heading>Interpretation</heading>
          <content>
            <p>In this Act—</p>
            <p>“<def>day</def>” means a calendar day;</p>
            <p>“<def>home</def>” means a building that is let as a residence;</p>
            <p>“<def refersTo="#landlord">landlord</def>” includes an agent who manages a home;</p>
            <p>“<def>visitor</def>” means a person who stays for fewer than 30 days.</p>
          </content>
        </section>
      </part>
      <part eId="part_2">
        <num>Part 2</num><heading>Deposits</heading>
        <section eId="sec_2">
          <num>2.</num><heading>Counting time</heading>
          <content>
            <p>In this Part, “<def scope="#part_2">day</def>” does not include a holiday under the
              <ref href="/akn/xx/act/1990/4">Holidays Act</ref>.</p>
          </content>
        </section>
        <section eId="sec_3">
          <num>3.</num><heading>Return of deposit</heading>
          <subsection eId="sec_3__subsec_1">
            <num>(1)</num>
            <intro><p>Within 14 days after a tenancy ends, the landlord must—</p></intro>
            <paragraph eId="sec_3__subsec_1__para_a">
              <num>(a)</num><content><p>repay the deposit in full, or</p></content>
            </paragraph>
            <paragraph eId="sec_3__subsec_1__para_b">
              <num>(b)</num>
              <content><p>make a claim under <ref href="#sec_4__subsec_1">section 4(1)</ref>,</p></content>
            </paragraph>
            <wrapUp><p>unless the parties agree otherwise in writing.</p></wrapUp>
          </subsection>
          <subsection eId="sec_3__subsec_2">
            <num>(2)</num>
            <content><p>The <term refersTo="#landlord">lessor</term> pays interest on a late repayment.</p></content>
          </subsection>
        </section>
        <section eId="sec_4">
          <num>4.</num><heading>Claims</heading>
          <subsection eId="sec_4__subsec_1">
            <num>(1)</num>
            <content><p>A claim must give the details in <ref href="#att_1">the Schedule</ref>.</p></content>
          </subsection>
          <subsection eId="sec_4__subsec_2">
            <num>(2)</num><content><p>A claim may be made only for damage.</p></content>
          </subsection>
          <subsection eId="sec_4__subsec_3" scope="#sec_4">
            <num>(3)</num>
            <content><p>In this section, “<def>damage</def>” excludes fair wear and tear.</p></content>
          </subsection>
        </section>
        <section eId="sec_5">
          <num>5.</num><heading>Pets</heading>
          <content>
            <p>In <ref href="#sec_4">section 4</ref>, “<def scope="#sec_4">damage</def>” includes any wear caused by a pet.</p>
          </content>
        </section>
      </part>
    </body>
    <attachments>
      <attachment eId="att_1">
        <heading>Schedule</heading>
        <doc name="schedule">
          <mainBody><p>The amount claimed, and a receipt for each repair.</p></mainBody>
        </doc>
      </attachment>
    </attachments>
  </act>
</akomaNtoso>
