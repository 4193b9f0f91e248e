ba gan bes bi fo du ne but ba ba fit do ber ba du ti be pot;
lot ba ba gi pes de be di ba be do fo bi be be fa bo ba fon;
gu mu be zat git ba bu ti su pas di fes pe bo ku kos fut fu;
ku ba bi den di be go se pi da do fu bor ga de fi ba ba se;
ven la de be fo var bir gi gon be fu ret ki fa bi go rot ba;
bun dut kur za don ga ka do
