# Four Shapes, Seven Notes

A puzzle in which you recover a four-part song from its note shapes. It's a web page, written in Stet.
