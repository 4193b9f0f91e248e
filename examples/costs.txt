Disturbance 1 (pages 1-2) needs 1 sheet, 1 for it alone
  page 1, line 4: "teh" became "the"
  page 1, lines 5-6: "tank." became "tank, in the driest month of ... year, when the water is lowest." (13 words)

Disturbance 2 (page 5) needs 1 sheet, 1 for it alone
  page 5, line 4: "Never" went from Roman 1000 to Italic 1000

3 pages look different: 1-2, 5.
Remake 2 of 3 sheets:
  sheet 1, pages 1-2, for disturbance 1
  sheet 3, pages 5-6, for disturbance 2
