# Each episode is: reference | title | tag. Episodes with the same tag are parallel.
title: From the Jordan to the mountain
lesson: storm

[Matthew]
3:13-17  | The baptism of Jesus            | baptism
4:1-11   | Tempted in the wilderness       | temptation
4:18-22  | Calling the fishermen           | fishermen
5:3-12   | The Beatitudes                  | beatitudes
8:5-13   | The centurion's servant         | centurion
8:14-15  | Peter's mother-in-law           | fever
8:23-27  | Calming the storm               | storm
9:1-8    | A paralyzed man forgiven        | paralytic
9:18-26  | The ruler's daughter            | jairus
13:1-9   | The sower                       | sower
13:44-46 | The treasure and the pearl
13:53-58 | Rejected at Nazareth            | nazareth
14:13-21 | Feeding the five thousand       | five thousand
14:22-33 | Walking on the water            | walking
16:13-20 | Peter's confession              | confession
17:1-8   | The transfiguration             | transfiguration

[Mark]
1:9-11   | The baptism of Jesus            | baptism
1:12-13  | Tempted in the wilderness       | temptation
1:16-20  | Calling the fishermen           | fishermen
1:29-31  | Simon's mother-in-law           | fever
2:1-12   | Lowered through the roof        | paralytic
4:1-9    | The sower                       | sower
4:26-29  | The seed growing secretly
4:35-41  | Calming the storm               | storm
5:21-43  | Jairus's daughter               | jairus
6:1-6    | Rejected at Nazareth            | nazareth
6:30-44  | Feeding the five thousand       | five thousand
6:45-52  | Walking on the water            | walking
8:27-30  | Peter's confession              | confession
9:2-8    | The transfiguration             | transfiguration

[Luke]
3:21-22  | The baptism of Jesus            | baptism
4:1-13   | Tempted in the wilderness       | temptation
4:16-30  | Rejected at Nazareth            | nazareth
4:38-39  | Simon's mother-in-law           | fever
5:1-11   | The great catch of fish         | fishermen
5:17-26  | Lowered through the roof        | paralytic
6:20-23  | The Beatitudes                  | beatitudes
7:1-10   | The centurion's servant         | centurion
7:11-17  | The widow's son at Nain
8:4-8    | The sower                       | sower
8:22-25  | Calming the storm               | storm
8:40-56  | Jairus's daughter               | jairus
9:10-17  | Feeding the five thousand       | five thousand
9:18-21  | Peter's confession              | confession
9:28-36  | The transfiguration             | transfiguration

[John]
1:29-34  | John sees the Spirit descend like a dove | baptism
1:35-42  | The first disciples             | fishermen
2:1-11   | The wedding at Cana
3:1-21   | Nicodemus comes by night
4:4-42   | The woman at the well
4:46-54  | The official's son              | centurion
6:1-15   | Feeding the five thousand       | five thousand
6:16-21  | Walking on the water            | walking
6:66-69  | Peter's confession              | confession
