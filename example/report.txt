7 marks: 2 widened, 2 divided, 2 demoted, 1 joined, 2 trimmed

#1 Ana (Ana.md, mark 1) «Llovía sobre Corrientes» at 3:1
  divided into 2 parts: «Llovía sobre » at 3:1, «Corrientes» at 3:14

#2 Luis (Luis.md, mark 1) «Corrientes cuando Elvira entró» at 3:14
  divided into 2 parts: «Corrientes» at 3:14, « cuando Elvira entró» at 3:24

#3 Luis (Luis.md, mark 2) «sentó muy» at 3:76
  trimmed to deleting « muy» at 3:81
  widened to match an identical suggestion: « muy muy» at 3:81

#4 Ana (Ana.md, mark 2) «muy muy» at 3:82
  trimmed to deleting « muy» at 3:85
  widened to match an identical suggestion: « muy muy» at 3:81
  joined with #3 Luis

#5 Ana (Ana.md, mark 3) «vacío» at 5:88
  demoted to a comment, as it's one of the alternatives in conflict 1

#6 Luis (Luis.md, mark 3) «vacío» at 5:88
  demoted to a comment, as it's one of the alternatives in conflict 1
