name,born,category
Ada Okafor,2014-02-01,female
Bea Lindqvist,2015-09-14,female
Cal Moreno,2016-02-29,male
