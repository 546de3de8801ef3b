/* The widths in rules/lettering.stet are those of these three fonts. */
.picture {
  display: block;
  width: 100%;
  font-family: Arial, Helvetica, "Liberation Sans", sans-serif;
  text-rendering: geometricPrecision;
  background: radial-gradient(120% 100% at 50% 0%, #17222e, #05070a 75%);
}

.credit { fill: #fff; }
.style-role { fill: #b4bfcc; }
.style-heading, .style-solo_heading { fill: #e9c27c; }
.caption { fill: #fff36b; }

.safe, .reserved { fill: none; stroke-width: 2; stroke-dasharray: 10 12; }
.safe { stroke: #ffffff2e; }
.reserved { stroke: #fff36b80; fill: #fff36b14; }
