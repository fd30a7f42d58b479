title: The four Gospels
lesson: cleansing the temple

[Matthew]
1:1-17 | Genealogy of Jesus | genealogy of jesus
1:18-25 | Birth of Jesus | birth of jesus
2:1-12 | The wise men
2:13-23 | Flight to Egypt
3:1-12 | John the Baptist preaches | john the baptist preaches
3:13-17 | Baptism of Jesus | baptism of jesus
4:1-11 | Temptation | temptation
4:18-22 | Calling the fishermen | calling the fishermen
5:3-12 | Beatitudes | beatitudes
5:38-48 | Love your enemies | love your enemies
6:9-13 | The Lord's Prayer | the lord's prayer
6:25-34 | Do not worry | do not worry
7:1-5 | Judge not | judge not
7:7-11 | Ask, seek, knock | ask, seek, knock
7:24-27 | House on the rock | house on the rock
8:1-4 | A leper cleansed | a leper cleansed
8:5-13 | Centurion's servant | centurion's servant
8:14-17 | Peter's mother-in-law | peter's mother-in-law
8:23-27 | Calming the storm | calming the storm
8:28-34 | Gerasene demoniac | gerasene demoniac
9:1-8 | The paralytic | the paralytic
9:9-13 | Call of Levi | call of levi
9:14-17 | About fasting | about fasting
9:18-26 | Jairus's daughter | jairus's daughter
10:1-4 | Choosing the Twelve | choosing the twelve
10:5-15 | Sending the Twelve | sending the twelve
11:2-19 | John's question | john's question
12:1-8 | Plucking grain | plucking grain
12:9-14 | The withered hand | the withered hand
12:22-32 | Beelzebul | beelzebul
12:38-42 | Sign of Jonah | sign of jonah
12:46-50 | True family | true family
13:1-23 | The sower | the sower
13:24-30 | Wheat and weeds
13:31-32 | Mustard seed | mustard seed
13:44-46 | Treasure and pearl
13:53-58 | Rejected at Nazareth | rejected at nazareth
14:1-12 | Death of John | death of john
14:13-21 | Feeding the five thousand | feeding the five thousand
14:22-33 | Walking on water | walking on water
15:1-20 | Clean and unclean | clean and unclean
15:21-28 | Syrophoenician woman | syrophoenician woman
15:32-39 | Feeding the four thousand | feeding the four thousand
16:13-20 | Peter's confession | peter's confession
17:1-8 | Transfiguration | transfiguration
17:14-21 | Boy with a spirit | boy with a spirit
18:1-5 | Who is greatest | who is greatest
18:10-14 | Lost sheep | lost sheep
18:23-35 | Unforgiving servant
19:13-15 | Blessing the children | blessing the children
19:16-30 | Rich young man | rich young man
20:1-16 | Workers in the vineyard
20:29-34 | Bartimaeus | bartimaeus
21:1-11 | Triumphal entry | triumphal entry
21:12-17 | Cleansing the temple | cleansing the temple
21:33-46 | Wicked tenants | wicked tenants
22:1-14 | Great banquet | great banquet
22:15-22 | Taxes to Caesar | taxes to caesar
24:1-36 | Signs of the end | signs of the end
25:14-30 | The talents | the talents
25:31-46 | Sheep and goats
26:6-13 | The anointing | the anointing
26:14-16 | Judas agrees to betray | judas agrees to betray
26:20-25 | Betrayal foretold | betrayal foretold
26:26-29 | Last Supper | last supper
26:31-35 | Denial foretold | denial foretold
26:36-46 | Gethsemane | gethsemane
26:47-56 | The arrest | the arrest
26:57-68 | Before the council | before the council
26:69-75 | Peter's denial | peter's denial
27:11-26 | Before Pilate | before pilate
27:32-56 | Crucifixion | crucifixion
27:57-61 | Burial | burial
28:1-10 | The empty tomb | the empty tomb
28:16-20 | Great Commission

[Mark]
1:1-8 | John the Baptist preaches | john the baptist preaches
1:9-11 | Baptism of Jesus | baptism of jesus
1:12-13 | Temptation | temptation
1:16-20 | Calling the fishermen | calling the fishermen
1:21-28 | Unclean spirit at Capernaum | unclean spirit at capernaum
1:29-34 | Peter's mother-in-law | peter's mother-in-law
1:40-45 | A leper cleansed | a leper cleansed
2:1-12 | The paralytic | the paralytic
2:13-17 | Call of Levi | call of levi
2:18-22 | About fasting | about fasting
2:23-28 | Plucking grain | plucking grain
3:1-6 | The withered hand | the withered hand
3:13-19 | Choosing the Twelve | choosing the twelve
3:22-30 | Beelzebul | beelzebul
3:31-35 | True family | true family
4:1-20 | The sower | the sower
4:26-29 | Seed growing secretly
4:30-32 | Mustard seed | mustard seed
4:35-41 | Calming the storm | calming the storm
5:1-20 | Gerasene demoniac | gerasene demoniac
5:21-43 | Jairus's daughter | jairus's daughter
6:1-6 | Rejected at Nazareth | rejected at nazareth
6:7-13 | Sending the Twelve | sending the twelve
6:14-29 | Death of John | death of john
6:30-44 | Feeding the five thousand | feeding the five thousand
6:45-52 | Walking on water | walking on water
7:1-23 | Clean and unclean | clean and unclean
7:24-30 | Syrophoenician woman | syrophoenician woman
8:1-10 | Feeding the four thousand | feeding the four thousand
8:11-13 | Sign of Jonah | sign of jonah
8:22-26 | Blind man at Bethsaida
8:27-30 | Peter's confession | peter's confession
9:2-8 | Transfiguration | transfiguration
9:14-29 | Boy with a spirit | boy with a spirit
9:33-37 | Who is greatest | who is greatest
10:13-16 | Blessing the children | blessing the children
10:17-31 | Rich young man | rich young man
10:46-52 | Bartimaeus | bartimaeus
11:1-11 | Triumphal entry | triumphal entry
11:15-19 | Cleansing the temple | cleansing the temple
12:1-12 | Wicked tenants | wicked tenants
12:13-17 | Taxes to Caesar | taxes to caesar
12:41-44 | Widow's mite | widow's mite
13:1-37 | Signs of the end | signs of the end
14:3-9 | The anointing | the anointing
14:10-11 | Judas agrees to betray | judas agrees to betray
14:17-21 | Betrayal foretold | betrayal foretold
14:22-25 | Last Supper | last supper
14:27-31 | Denial foretold | denial foretold
14:32-42 | Gethsemane | gethsemane
14:43-52 | The arrest | the arrest
14:53-65 | Before the council | before the council
14:66-72 | Peter's denial | peter's denial
15:1-15 | Before Pilate | before pilate
15:21-41 | Crucifixion | crucifixion
15:42-47 | Burial | burial
16:1-8 | The empty tomb | the empty tomb

[Luke]
1:1-4 | Prologue
1:26-38 | The annunciation
2:1-7 | Birth of Jesus | birth of jesus
2:8-20 | The shepherds
2:41-52 | The boy Jesus in the temple
3:1-18 | John the Baptist preaches | john the baptist preaches
3:21-22 | Baptism of Jesus | baptism of jesus
3:23-38 | Genealogy of Jesus | genealogy of jesus
4:1-13 | Temptation | temptation
4:16-30 | Rejected at Nazareth | rejected at nazareth
4:31-37 | Unclean spirit at Capernaum | unclean spirit at capernaum
4:38-41 | Peter's mother-in-law | peter's mother-in-law
5:1-11 | Calling the fishermen | calling the fishermen
5:12-16 | A leper cleansed | a leper cleansed
5:17-26 | The paralytic | the paralytic
5:27-32 | Call of Levi | call of levi
5:33-39 | About fasting | about fasting
6:1-5 | Plucking grain | plucking grain
6:6-11 | The withered hand | the withered hand
6:12-16 | Choosing the Twelve | choosing the twelve
6:20-23 | Beatitudes | beatitudes
6:27-36 | Love your enemies | love your enemies
6:37-42 | Judge not | judge not
6:47-49 | House on the rock | house on the rock
7:1-10 | Centurion's servant | centurion's servant
7:11-17 | Widow's son at Nain
7:18-35 | John's question | john's question
7:36-50 | The anointing | the anointing
8:4-15 | The sower | the sower
8:19-21 | True family | true family
8:22-25 | Calming the storm | calming the storm
8:26-39 | Gerasene demoniac | gerasene demoniac
8:40-56 | Jairus's daughter | jairus's daughter
9:1-6 | Sending the Twelve | sending the twelve
9:7-9 | Death of John | death of john
9:10-17 | Feeding the five thousand | feeding the five thousand
9:18-21 | Peter's confession | peter's confession
9:28-36 | Transfiguration | transfiguration
9:37-43 | Boy with a spirit | boy with a spirit
9:46-48 | Who is greatest | who is greatest
10:25-37 | Good Samaritan
10:38-42 | Mary and Martha
11:1-4 | The Lord's Prayer | the lord's prayer
11:9-13 | Ask, seek, knock | ask, seek, knock
11:14-23 | Beelzebul | beelzebul
11:29-32 | Sign of Jonah | sign of jonah
12:13-21 | The rich fool
12:22-32 | Do not worry | do not worry
13:18-19 | Mustard seed | mustard seed
14:15-24 | Great banquet | great banquet
15:1-7 | Lost sheep | lost sheep
15:11-32 | Prodigal son
16:19-31 | Rich man and Lazarus
17:11-19 | Ten lepers
18:15-17 | Blessing the children | blessing the children
18:18-30 | Rich young man | rich young man
18:35-43 | Bartimaeus | bartimaeus
19:1-10 | Zacchaeus
19:11-27 | The talents | the talents
19:28-40 | Triumphal entry | triumphal entry
19:45-48 | Cleansing the temple | cleansing the temple
20:9-19 | Wicked tenants | wicked tenants
20:20-26 | Taxes to Caesar | taxes to caesar
21:1-4 | Widow's mite | widow's mite
21:5-36 | Signs of the end | signs of the end
22:3-6 | Judas agrees to betray | judas agrees to betray
22:14-20 | Last Supper | last supper
22:21-23 | Betrayal foretold | betrayal foretold
22:31-34 | Denial foretold | denial foretold
22:39-46 | Gethsemane | gethsemane
22:47-53 | The arrest | the arrest
22:54-62 | Peter's denial | peter's denial
22:66-71 | Before the council | before the council
23:1-5 | Before Pilate | before pilate
23:6-12 | Before Herod
23:13-25 | Before Pilate | before pilate
23:26-49 | Crucifixion | crucifixion
23:50-56 | Burial | burial
24:1-12 | The empty tomb | the empty tomb
24:13-35 | Road to Emmaus
24:50-53 | Ascension

[John]
1:1-18 | The Word became flesh
1:19-28 | John the Baptist preaches | john the baptist preaches
1:29-34 | Baptism of Jesus | baptism of jesus
1:35-51 | Calling the fishermen | calling the fishermen
2:1-11 | Wedding at Cana
2:13-22 | Cleansing the temple | cleansing the temple
3:1-21 | Nicodemus
4:4-42 | Woman at the well
4:46-54 | Centurion's servant | centurion's servant
5:1-18 | Pool of Bethesda
6:1-15 | Feeding the five thousand | feeding the five thousand
6:16-21 | Walking on water | walking on water
6:22-59 | Bread of life
6:66-71 | Peter's confession | peter's confession
9:1-41 | Man born blind
10:1-21 | Good shepherd
11:1-44 | Raising of Lazarus
12:1-8 | The anointing | the anointing
12:12-19 | Triumphal entry | triumphal entry
13:1-20 | Washing feet
13:21-30 | Betrayal foretold | betrayal foretold
13:36-38 | Denial foretold | denial foretold
15:1-17 | The true vine
18:1-12 | The arrest | the arrest
18:15-18 | Peter's denial | peter's denial
18:19-24 | Before the council | before the council
18:25-27 | Peter's denial | peter's denial
18:28-40 | Before Pilate | before pilate
19:17-37 | Crucifixion | crucifixion
19:38-42 | Burial | burial
20:1-10 | The empty tomb | the empty tomb
20:24-29 | Thomas
21:1-14 | Breakfast by the sea
