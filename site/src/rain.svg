<svg xmlns="http://www.w3.org/2000/svg" viewBox="0 0 240 360" fill="url(#drop)">
  <linearGradient id="drop" x2="0" y2="1">
    <stop stop-color="#cfe9f5" stop-opacity="0"/>
    <stop offset="1" stop-color="#cfe9f5"/>
  </linearGradient>
  <rect x="7" y="33" width="1.5" height="42" rx="0.75" opacity="0.45"/>
  <rect x="18" y="154" width="1.5" height="55" rx="0.75" opacity="0.45"/>
  <rect x="24" y="308" width="1.5" height="36" rx="0.75" opacity="0.6"/>
  <rect x="39" y="143" width="1.5" height="50" rx="0.75" opacity="0.6"/>
  <rect x="51" y="248" width="1.5" height="26" rx="0.75" opacity="0.8"/>
  <rect x="63" y="73" width="1.5" height="37" rx="0.75" opacity="0.6"/>
  <rect x="68" y="213" width="1.5" height="30" rx="0.75" opacity="1"/>
  <rect x="79" y="321" width="1.5" height="34" rx="0.75" opacity="0.6"/>
  <rect x="96" y="159" width="1.5" height="39" rx="0.75" opacity="0.6"/>
  <rect x="102" y="315" width="1.5" height="44" rx="0.75" opacity="0.6"/>
  <rect x="118" y="110" width="1.5" height="37" rx="0.75" opacity="1"/>
  <rect x="122" y="295" width="1.5" height="45" rx="0.75" opacity="0.6"/>
  <rect x="135" y="64" width="1.5" height="35" rx="0.75" opacity="0.8"/>
  <rect x="148" y="158" width="1.5" height="26" rx="0.75" opacity="0.45"/>
  <rect x="157" y="75" width="1.5" height="45" rx="0.75" opacity="1"/>
  <rect x="167" y="231" width="1.5" height="46" rx="0.75" opacity="0.6"/>
  <rect x="178" y="239" width="1.5" height="29" rx="0.75" opacity="0.8"/>
  <rect x="187" y="226" width="1.5" height="51" rx="0.75" opacity="0.8"/>
  <rect x="202" y="22" width="1.5" height="50" rx="0.75" opacity="1"/>
  <rect x="214" y="24" width="1.5" height="28" rx="0.75" opacity="0.6"/>
  <rect x="226" y="193" width="1.5" height="33" rx="0.75" opacity="0.8"/>
  <rect x="233" y="234" width="1.5" height="58" rx="0.75" opacity="0.8"/>
</svg>
