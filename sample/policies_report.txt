8 works, agreed value CHF 49'189'000.50

Scenario        Damaged  Written off          Loss        Owners       Insurer    Reinsurers
burst pipe            4            0    283'821.00    142'777.00    141'044.00          0.00
river flood           6            1  3'682'698.80    515'200.80  1'000'000.00  2'167'498.00
storeroom fire        8            4  8'081'286.36  4'048'313.21  1'000'000.00  3'032'973.15

== burst pipe: 18 cm of water ==
Restoration         119'355.00
Lost value          164'466.00
Write-offs                0.00
Loss                283'821.00
Due                 146'863.40
Policy deductibles    5'819.40
Over policy limits        0.00
Claims              141'044.00

Largest claims   Verdict        Loss       Claim       Owner     Insurer  Reinsurers
Walking Figure   restore  244'320.00  137'104.00  107'216.00  137'104.00        0.00
Madonna of Chur  restore   23'940.00    3'940.00   20'000.00    3'940.00        0.00

Reinsurer      Attachment          Limit  Share  Pays
Aare Re      1'000'000.00   4'000'000.00    60%  0.00
Rhone Re     1'000'000.00   4'000'000.00    40%  0.00
Gotthard Re  5'000'000.00  20'000'000.00    90%  0.00

== river flood: 140 cm of water ==
Restoration           521'046.80
Lost value          2'781'652.00
Write-offs            380'000.00
Loss                3'682'698.80
Due                 3'237'498.00
Policy deductibles     70'000.00
Over policy limits          0.00
Claims              3'167'498.00

Largest claims   Verdict            Loss         Claim       Owner     Insurer  Reinsurers
Walking Figure   restore    1'402'000.00  1'236'900.00  165'100.00  390'497.49  846'402.51
Alpine Pasture   restore    1'448'720.00  1'227'850.69  220'869.31  387'640.56  840'210.13
Twelve Etchings  write off    380'000.00    327'500.00   52'500.00  103'393.91  224'106.09

Largest policies   Damaged          Loss           Due         Claim       Owner
Keller Collection        2  1'654'470.00  1'437'098.00  1'377'098.00  277'372.00
Galerie Müller           2    380'228.80    337'500.00    327'500.00   52'728.80

Reinsurer      Attachment          Limit  Share          Pays
Aare Re      1'000'000.00   4'000'000.00    60%  1'300'498.80
Rhone Re     1'000'000.00   4'000'000.00    40%    866'999.20
Gotthard Re  5'000'000.00  20'000'000.00    90%          0.00

== storeroom fire: 12 cm of water, 85% smoke, 320 °C ==
Restoration           364'897.16
Lost value          1'391'389.20
Write-offs          6'325'000.00
Loss                8'081'286.36
Due                 5'997'378.15
Policy deductibles     70'000.00
Over policy limits  1'894'405.00
Claims              4'032'973.15

Largest claims  Verdict            Loss         Claim         Owner     Insurer    Reinsurers
Alpine Pasture  write off  4'200'000.00  1'816'565.26  2'383'434.74  450'428.31  1'366'136.95
Basel Tapestry  write off  1'650'000.00    605'521.76  1'044'478.24  150'142.77    455'378.99
Lake at Dawn    restore    1'004'405.00    577'912.98    426'492.02  143'297.01    434'615.97

Largest policies   Damaged          Loss           Due         Claim         Owner
Keller Collection        3  6'854'405.00  4'954'405.00  3'000'000.00  3'854'405.00
Galerie Müller           3    475'173.36    431'500.00    421'500.00     53'673.36

Reinsurer      Attachment          Limit  Share          Pays
Aare Re      1'000'000.00   4'000'000.00    60%  1'819'783.89
Rhone Re     1'000'000.00   4'000'000.00    40%  1'213'189.26
Gotthard Re  5'000'000.00  20'000'000.00    90%          0.00
