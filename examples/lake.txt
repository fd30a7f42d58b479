title: By the lake
lesson: storm

[Matthew]
8:23-27 | Calming the storm | storm
13:1-9  | The sower         | sower

[Mark]
4:1-9   | The sower         | sower
4:26-29 | The growing seed
4:35-41 | Calming the storm | storm
