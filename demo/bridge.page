<head>
  <title>Bridge reopens | The Gazette</title>
  <date>2027-01-08T06:30:00Z</date>
  <style>story > para { margin: 1em }</style>
  <script>if (visits < 3) show("<headline>Subscribe today and save!</headline>")</script>
</head>
<headline>The Gazette</headline>
<menu>
  <link to="/">Home</link> <link to="/local">Local</link> <link to="/sport">Sport</link>
</menu>
<para>We use cookies to remember your settings, and to count our readers.</para>
<story>
  <headline>Harbor bridge reopens after two years</headline>
  <para>By Zoë Tan</para>
  <box hidden><para>You have read all of your free articles for this month. Please sign in.</para></box>
  <aside><para>The first cyclists cross the bridge, seen from the north tower at dawn.</para></aside>
  <para>
    The <link to="/topics/bridge">harbor bridge</link> opened at dawn on Friday, after two years
    of repairs &amp; delays that cost the city twice what it had planned.
  </para>
  <para>Engineers replaced all 212 cables and most of the deck, and added a lane for bicycles.</para>
  <para>Tolls will return in March, and the ferry will keep running until the summer.</para>
</story>
<aside>
  <headline>Most read this week</headline>
  <para><link to="/storm">Storm closes the coast road</link> <date>4 January 2027</date></para>
</aside>
<script>track("page view")</script>
