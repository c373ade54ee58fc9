Name,Which pet is the best?,How do you get to school?,Early bird or night owl?,Do you eat breakfast?,How tall are you in cm?,Does pineapple belong on pizza?
Aaliyah,Cat,Walk,Night owl,Sometimes,148,Yes
Aarav,Goldfish,Walk,Early bird,Always,148,Yes
Abby,,Walk,Night owl,Sometimes,162,No
Ade,Axolotl,Bus,Night owl,Never,150,Yes
Akira,Goldfish,Bus,Early bird,Sometimes,161,Maybe
Alma,Dog,Bike,Night owl,Never,172,Yes
Amir,Cat,Bus,Night owl,Never,157,Yes
Ana,Dog,Bus,Night owl,Never,153,Maybe
Arlo,Axolotl,Bus,Night owl,Sometimes,160,Yes
Asha,Cat,Bus,Night owl,Never,158,Maybe
Ben,Dog,Bike,Night owl,Never,151,Yes
Bea,Cat,Bus,Night owl,Sometimes,153,Yes
Caleb,Axolotl,Bus,Night owl,Never,156,Yes
Camila,Goldfish,Car,Night owl,Sometimes,165,Yes
Chen,Dog,Walk,Night owl,Never,156,Yes
Chloe,Axolotl,Bus,Early bird,Sometimes,151,Maybe
Dara,Cat,Walk,Night owl,Never,155,Maybe
Dev,Cat,Bus,Early bird,Sometimes,155,Yes
Diego,Cat,Bus,Night owl,Never,163,Yes
Eli,Dog,Bus,Early bird,Always,157,No
Elsa,Dog,Car,Early bird,Always,163,Yes
Emeka,Cat,Bus,Night owl,Sometimes,148,Maybe
Esme,Dog,Walk,Night owl,,153,
Farah,Dog,Bus,Night owl,,169,No
Finn,Dog,Bus,Early bird,Never,165,Yes
Freya,Rabbit,Car,Night owl,Sometimes,158,Yes
Gabe,Axolotl,Walk,Early bird,Always,166,No
Gia,Rabbit,Bike,Night owl,Never,148,Maybe
Hana,Dog,Walk,Early bird,Never,146,Yes
Hugo,Axolotl,Bus,Night owl,Always,153,No
Ida,Dog,Walk,Early bird,Always,154,No
Imani,Axolotl,Car,Night owl,Sometimes,168,No
Isaac,Dog,Walk,Night owl,Sometimes,147,No
Ivy,Goldfish,Walk,Night owl,Sometimes,164,No
Jada,Cat,Bus,Early bird,Always,157,Yes
Jin,Rabbit,Walk,Night owl,Never,156,Yes
Jonah,Dog,Walk,Night owl,Sometimes,151,No
June,Dog,Bike,Night owl,Never,150,Maybe
Kai,Dog,Walk,Night owl,Never,158,No
Kofi,Dog,Car,Night owl,Never,153,No
Lara,Cat,Bus,Night owl,Always,159,Maybe
Leo,Axolotl,Walk,Night owl,Never,161,No
Lucia,Cat,Walk,Night owl,Never,158,Yes
Malik,Cat,Walk,Early bird,Sometimes,161,No
Mateo,Cat,Bike,Early bird,Sometimes,153,No
Maya,,Car,Night owl,Sometimes,146,Yes
Mei,Cat,Bike,Early bird,Always,150,Maybe
Milo,Dog,Walk,Early bird,Always,149,Yes
Nadia,Goldfish,Car,Night owl,Never,165,Yes
Nico,Cat,Bike,Night owl,Always,161,No
Noor,Dog,Bus,Night owl,Never,162,Yes
Olive,Goldfish,Bus,Night owl,Never,157,No
Omar,Rabbit,Bike,Early bird,Always,161,No
Otis,Cat,Walk,Night owl,Sometimes,148,No
Pia,Rabbit,Bus,Early bird,Never,167,Yes
Priya,Rabbit,Bus,Early bird,Always,149,Maybe
Quinn,Cat,Walk,Night owl,Sometimes,160,No
Rafa,Rabbit,Bus,Night owl,Sometimes,158,No
Remy,Axolotl,Car,Early bird,Always,163,No
Rosa,Dog,Walk,Night owl,Always,157,No
Sam,Dog,Car,Early bird,Always,155,Yes
Sana,Axolotl,Bike,Night owl,Never,152,No
Soren,Dog,Walk,Night owl,Never,152,Yes
Tariq,Dog,Bike,Early bird,Sometimes,162,Yes
Tess,Axolotl,Walk,Night owl,Never,158,No
Theo,Rabbit,Bus,Night owl,Always,154,No
Uma,Cat,Car,Night owl,Never,153,No
Vik,Goldfish,Walk,Early bird,Sometimes,142,No
Wren,Cat,Bus,Night owl,Never,152,Yes
Yara,Dog,Walk,Night owl,Never,160,Yes
Yusuf,Cat,Bus,Night owl,Sometimes,156,Yes
Zoe,Axolotl,Walk,Early bird,Always,161,No
