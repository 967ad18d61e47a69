<svg xmlns="http://www.w3.org/2000/svg" width="700" height="700" fill="#e9e4ff">
<circle cx="335" cy="158" r="1" opacity="0.25"/>
<circle cx="78" cy="552" r="0.6" opacity="0.6"/>
<circle cx="600" cy="63" r="1.4" opacity="0.4"/>
<circle cx="42" cy="92" r="1" opacity="0.8"/>
<circle cx="75" cy="250" r="0.6" opacity="0.8"/>
<circle cx="64" cy="583" r="0.6" opacity="0.4"/>
<circle cx="649" cy="646" r="1.4" opacity="0.25"/>
<circle cx="594" cy="603" r="1" opacity="0.25"/>
<circle cx="230" cy="51" r="1.4" opacity="0.4"/>
<circle cx="300" cy="433" r="0.6" opacity="0.25"/>
<circle cx="588" cy="319" r="1.4" opacity="0.4"/>
<circle cx="109" cy="599" r="1.4" opacity="0.4"/>
<circle cx="385" cy="103" r="1.4" opacity="0.25"/>
<circle cx="581" cy="65" r="1.4" opacity="0.4"/>
<circle cx="512" cy="548" r="1" opacity="0.6"/>
<circle cx="480" cy="603" r="1" opacity="0.6"/>
<circle cx="310" cy="258" r="0.6" opacity="0.4"/>
<circle cx="87" cy="592" r="0.8" opacity="0.8"/>
<circle cx="355" cy="463" r="0.8" opacity="0.25"/>
<circle cx="124" cy="528" r="1" opacity="0.4"/>
<circle cx="354" cy="159" r="1" opacity="0.8"/>
<circle cx="44" cy="688" r="0.6" opacity="0.6"/>
<circle cx="352" cy="362" r="1.4" opacity="0.8"/>
<circle cx="597" cy="471" r="0.6" opacity="0.25"/>
<circle cx="280" cy="489" r="0.6" opacity="0.25"/>
<circle cx="321" cy="666" r="1.4" opacity="0.8"/>
<circle cx="295" cy="399" r="0.8" opacity="0.25"/>
<circle cx="476" cy="367" r="0.6" opacity="0.25"/>
<circle cx="509" cy="64" r="0.6" opacity="0.6"/>
<circle cx="136" cy="257" r="1" opacity="0.8"/>
<circle cx="512" cy="86" r="0.6" opacity="0.8"/>
<circle cx="415" cy="566" r="0.8" opacity="0.4"/>
<circle cx="444" cy="567" r="0.8" opacity="0.8"/>
<circle cx="371" cy="393" r="0.6" opacity="0.4"/>
<circle cx="88" cy="184" r="0.6" opacity="0.4"/>
<circle cx="678" cy="242" r="0.6" opacity="0.8"/>
<circle cx="607" cy="190" r="0.8" opacity="0.6"/>
<circle cx="8" cy="153" r="1" opacity="0.6"/>
<circle cx="628" cy="583" r="0.8" opacity="0.4"/>
<circle cx="531" cy="636" r="0.6" opacity="0.8"/>
<circle cx="576" cy="405" r="1" opacity="0.8"/>
<circle cx="407" cy="110" r="1" opacity="0.8"/>
<circle cx="67" cy="199" r="0.6" opacity="0.4"/>
<circle cx="455" cy="170" r="0.6" opacity="0.6"/>
<circle cx="619" cy="57" r="0.6" opacity="0.25"/>
<circle cx="584" cy="158" r="1.4" opacity="0.25"/>
<circle cx="376" cy="632" r="0.6" opacity="0.25"/>
<circle cx="216" cy="632" r="1" opacity="0.4"/>
</svg>
