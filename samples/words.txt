čáhci
njálbmi
Sápmi
áhkku
dálvi
nuorra
beana
cuoppu
šaldi
ruoŧŧa
sápmi
Ánde
njuolla
boazu
suolu
ruovdi
bárdni
oabbá
álgu
