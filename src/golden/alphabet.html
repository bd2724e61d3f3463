<!doctype html>
<meta charset="utf-8">
<title>The felt-tip's shapes</title>
<style>
  figure { display: inline-block; width: 90px; margin: 4px; text-align: center }
  b { font-size: 24px }
  path { fill: none; stroke: navy; stroke-width: 1.55; stroke-linecap: round; stroke-linejoin: round }
</style>
<p>Each shape here has been compared by eye with the character above it, and alphabet.tests holds the
felt-tip to them. Nothing writes this file. To add or redraw a shape, edit its line, and then look at
it in a browser.</p>
<h2>Letters</h2>
<figure><figcaption><b>A</b></figcaption><svg viewBox="-4 -9 18 26"><path d="M0,10 3.6,0 7.2,10 M1.3,6.8 5.9,6.6"/></svg></figure>
<figure><figcaption><b>B</b></figcaption><svg viewBox="-4 -9 18 26"><path d="M0,10 0,9.26 0,7.41 0,5 0,2.59 0,0.74 0,0 0.17,-0.02 0.63,-0.07 1.27,-0.1 2.01,-0.09 2.75,0 3.4,0.2 3.85,0.43 4.27,0.72 4.64,1.05 4.91,1.43 5.04,1.85 5,2.3 4.63,2.95 4.03,3.53 3.34,4.01 2.68,4.38 2.19,4.62 2,4.7 2.15,4.71 2.54,4.74 3.08,4.81 3.7,4.93 4.3,5.12 4.8,5.4 5.13,5.69 5.42,6.02 5.64,6.38 5.79,6.76 5.85,7.17 5.8,7.6 5.64,8.09 5.39,8.52 5.08,8.89 4.71,9.21 4.28,9.47 3.8,9.7 3.07,9.91 2.24,10.02 1.41,10.05 0.7,10.04 0.19,10.02 0,10"/></svg></figure>
<figure><figcaption><b>C</b></figcaption><svg viewBox="-4 -9 18 26"><path d="M6.6,1.4 6.48,1.29 6.17,1.02 5.71,0.68 5.16,0.34 4.57,0.08 4,0 3.39,0.08 2.83,0.25 2.31,0.5 1.84,0.82 1.4,1.23 1,1.7 0.64,2.24 0.37,2.78 0.18,3.35 0.06,3.93 0,4.55 0,5.2 0.04,5.88 0.13,6.52 0.28,7.12 0.5,7.7 0.8,8.26 1.2,8.8 1.58,9.19 2,9.51 2.45,9.75 2.93,9.91 3.45,9.99 4,10 4.61,9.87 5.25,9.58 5.84,9.23 6.33,8.87 6.67,8.61 6.8,8.5"/></svg></figure>
<figure><figcaption><b>D</b></figcaption><svg viewBox="-4 -9 18 26"><path d="M0,0 0.17,0 0.63,0.01 1.27,0.05 2.01,0.13 2.75,0.28 3.4,0.5 3.95,0.78 4.45,1.09 4.91,1.43 5.31,1.82 5.67,2.28 6,2.8 6.25,3.32 6.44,3.84 6.55,4.37 6.58,4.9 6.53,5.44 6.4,6 6.16,6.69 5.86,7.32 5.51,7.89 5.09,8.41 4.59,8.88 4,9.3 3.26,9.63 2.4,9.84 1.52,9.95 0.75,10 0.21,10 0,10 0,9.26 0,7.41 0,5 0,2.59 0,0.74 0,0"/></svg></figure>
<figure><figcaption><b>E</b></figcaption><svg viewBox="-4 -9 18 26"><path d="M5.3,0 0,0 0,10 5.5,10 M0,4.9 4.4,4.8"/></svg></figure>
<figure><figcaption><b>F</b></figcaption><svg viewBox="-4 -9 18 26"><path d="M5.3,0 0,0 0,10 M0,5 4.2,4.9"/></svg></figure>
<figure><figcaption><b>G</b></figcaption><svg viewBox="-4 -9 18 26"><path d="M6.4,1.2 6.29,1.1 6,0.87 5.57,0.57 5.06,0.27 4.52,0.06 4,0 3.39,0.1 2.83,0.27 2.32,0.51 1.84,0.84 1.4,1.23 1,1.7 0.64,2.24 0.37,2.78 0.18,3.35 0.06,3.93 0,4.55 0,5.2 0.04,5.88 0.13,6.52 0.28,7.12 0.5,7.7 0.8,8.26 1.2,8.8 1.58,9.19 2,9.5 2.45,9.73 2.93,9.89 3.45,9.98 4,10 4.47,9.95 4.91,9.83 5.31,9.64 5.67,9.39 6,9.07 6.3,8.7 6.58,8.15 6.77,7.51 6.89,6.85 6.96,6.27 6.99,5.86 7,5.7 6.76,5.71 6.17,5.73 5.4,5.75 4.63,5.77 4.04,5.79 3.8,5.8"/></svg></figure>
<figure><figcaption><b>H</b></figcaption><svg viewBox="-4 -9 18 26"><path d="M0,0 0,10 M6,0 6,10 M0,5.2 6,5"/></svg></figure>
<figure><figcaption><b>I</b></figcaption><svg viewBox="-4 -9 18 26"><path d="M1.6,0 1.6,10 M0,0 3.2,0 M0,10 3.2,10"/></svg></figure>
<figure><figcaption><b>J</b></figcaption><svg viewBox="-4 -9 18 26"><path d="M1.8,0 2.01,0 2.53,0 3.2,0 3.87,0 4.39,0 4.6,0 4.64,0.34 4.72,1.25 4.8,2.55 4.84,4.06 4.78,5.6 4.6,7 4.44,7.67 4.23,8.32 3.95,8.91 3.58,9.41 3.1,9.79 2.5,10 1.89,9.91 1.31,9.52 0.79,8.98 0.38,8.42 0.1,7.98 0,7.8"/></svg></figure>
<figure><figcaption><b>K</b></figcaption><svg viewBox="-4 -9 18 26"><path d="M0,0 0,10 M5.6,0 0.2,5.6 M1.8,4.2 6,10"/></svg></figure>
<figure><figcaption><b>L</b></figcaption><svg viewBox="-4 -9 18 26"><path d="M0,0 0,10 5,10"/></svg></figure>
<figure><figcaption><b>M</b></figcaption><svg viewBox="-4 -9 18 26"><path d="M0,10 0.6,0 4.2,7 7.8,0 8.4,10"/></svg></figure>
<figure><figcaption><b>N</b></figcaption><svg viewBox="-4 -9 18 26"><path d="M0,10 0,0 6.3,10 6.3,0"/></svg></figure>
<figure><figcaption><b>O</b></figcaption><svg viewBox="-4 -9 18 26"><path d="M7.6,5 7.47,6.29 7.09,7.5 6.49,8.54 5.7,9.33 4.78,9.83 3.8,10 2.82,9.83 1.9,9.33 1.11,8.54 0.51,7.5 0.13,6.29 0,5 0.13,3.71 0.51,2.5 1.11,1.46 1.9,0.67 2.82,0.17 3.8,0 4.78,0.17 5.7,0.67 6.49,1.46 7.09,2.5 7.47,3.71 7.6,5"/></svg></figure>
<figure><figcaption><b>P</b></figcaption><svg viewBox="-4 -9 18 26"><path d="M0,10 0,9.26 0,7.41 0,5 0,2.59 0,0.74 0,0 0.19,-0.02 0.69,-0.06 1.39,-0.09 2.2,-0.06 3,0.06 3.7,0.3 4.21,0.6 4.66,0.95 5.05,1.36 5.34,1.82 5.53,2.33 5.6,2.9 5.53,3.47 5.34,3.98 5.04,4.43 4.66,4.83 4.2,5.19 3.7,5.5 3.01,5.77 2.2,5.93 1.4,6 0.69,6.02 0.19,6.01 0,6"/></svg></figure>
<figure><figcaption><b>Q</b></figcaption><svg viewBox="-4 -9 18 26"><path d="M7.6,5 7.47,6.29 7.09,7.5 6.49,8.54 5.7,9.33 4.78,9.83 3.8,10 2.82,9.83 1.9,9.33 1.11,8.54 0.51,7.5 0.13,6.29 0,5 0.13,3.71 0.51,2.5 1.11,1.46 1.9,0.67 2.82,0.17 3.8,0 4.78,0.17 5.7,0.67 6.49,1.46 7.09,2.5 7.47,3.71 7.6,5 M4.4,7 7.8,10.8"/></svg></figure>
<figure><figcaption><b>R</b></figcaption><svg viewBox="-4 -9 18 26"><path d="M0,10 0,9.26 0,7.41 0,5 0,2.59 0,0.74 0,0 0.19,-0.02 0.69,-0.06 1.39,-0.08 2.19,-0.05 3,0.06 3.7,0.3 4.16,0.57 4.57,0.9 4.91,1.27 5.18,1.7 5.34,2.18 5.4,2.7 5.34,3.2 5.16,3.65 4.89,4.05 4.55,4.4 4.14,4.72 3.7,5 3.12,5.24 2.45,5.39 1.77,5.47 1.18,5.5 0.76,5.5 0.6,5.5 1,5.83 2,6.67 3.3,7.75 4.6,8.83 5.6,9.67 6,10"/></svg></figure>
<figure><figcaption><b>S</b></figcaption><svg viewBox="-4 -9 18 26"><path d="M5.5,1.1 5.38,1 5.07,0.77 4.62,0.47 4.09,0.19 3.53,0.01 3,0 2.38,0.17 1.78,0.41 1.25,0.73 0.81,1.13 0.52,1.62 0.4,2.2 0.51,2.79 0.82,3.26 1.28,3.65 1.82,4.01 2.38,4.38 2.9,4.8 3.47,5.24 4.11,5.6 4.73,5.93 5.27,6.31 5.65,6.78 5.8,7.4 5.7,8.06 5.39,8.63 4.93,9.11 4.35,9.5 3.69,9.8 3,10 2.37,10 1.7,9.78 1.06,9.45 0.52,9.1 0.14,8.81 0,8.7"/></svg></figure>
<figure><figcaption><b>T</b></figcaption><svg viewBox="-4 -9 18 26"><path d="M0,0 7,0 M3.5,0 3.5,10"/></svg></figure>
<figure><figcaption><b>U</b></figcaption><svg viewBox="-4 -9 18 26"><path d="M0,0 -0.04,0.35 -0.12,1.26 -0.19,2.57 -0.19,4.09 -0.08,5.62 0.2,7 0.47,7.73 0.81,8.43 1.24,9.05 1.76,9.55 2.38,9.88 3.1,10 3.82,9.88 4.44,9.55 4.96,9.05 5.39,8.43 5.73,7.73 6,7 6.28,5.62 6.39,4.09 6.39,2.57 6.32,1.26 6.24,0.35 6.2,0"/></svg></figure>
<figure><figcaption><b>V</b></figcaption><svg viewBox="-4 -9 18 26"><path d="M0,0 3.4,10 6.8,0"/></svg></figure>
<figure><figcaption><b>W</b></figcaption><svg viewBox="-4 -9 18 26"><path d="M0,0 2.3,10 5,2.8 7.7,10 10,0"/></svg></figure>
<figure><figcaption><b>X</b></figcaption><svg viewBox="-4 -9 18 26"><path d="M0,0 6.3,10 M6.3,0 0,10"/></svg></figure>
<figure><figcaption><b>Y</b></figcaption><svg viewBox="-4 -9 18 26"><path d="M0,0 3.3,5.3 6.6,0 M3.3,5.3 3.3,10"/></svg></figure>
<figure><figcaption><b>Z</b></figcaption><svg viewBox="-4 -9 18 26"><path d="M0.2,0 6,0 0,10 6.2,10"/></svg></figure>
<figure><figcaption><b>a</b></figcaption><svg viewBox="-4 -9 18 26"><path d="M4.8,4.5 4.69,4.4 4.41,4.15 4,3.86 3.53,3.59 3.04,3.44 2.6,3.5 1.93,3.87 1.33,4.31 0.82,4.82 0.42,5.4 0.14,6.06 0,6.8 0.02,7.5 0.19,8.18 0.49,8.8 0.92,9.33 1.46,9.74 2.1,10 2.72,9.96 3.34,9.62 3.9,9.11 4.37,8.59 4.68,8.17 4.8,8 M4.8,3.6 5.1,10"/></svg></figure>
<figure><figcaption><b>b</b></figcaption><svg viewBox="-4 -9 18 26"><path d="M0,0 0,10 M0,5.4 0.11,5.24 0.42,4.84 0.87,4.34 1.41,3.86 2.01,3.54 2.6,3.5 3.28,3.76 3.86,4.17 4.34,4.68 4.7,5.3 4.92,5.97 5,6.7 4.92,7.43 4.68,8.09 4.32,8.69 3.84,9.21 3.26,9.65 2.6,10 2.08,10.06 1.5,9.9 0.94,9.61 0.46,9.28 0.13,9.01 0,8.9"/></svg></figure>
<figure><figcaption><b>c</b></figcaption><svg viewBox="-4 -9 18 26"><path d="M4.5,4.3 4.41,4.22 4.17,4.01 3.84,3.77 3.45,3.55 3.05,3.44 2.7,3.5 2.02,3.9 1.39,4.35 0.84,4.85 0.4,5.41 0.11,6.06 0,6.8 0.09,7.52 0.36,8.16 0.78,8.72 1.31,9.21 1.93,9.64 2.6,10 3.02,10.06 3.48,9.93 3.93,9.69 4.32,9.42 4.6,9.19 4.7,9.1"/></svg></figure>
<figure><figcaption><b>d</b></figcaption><svg viewBox="-4 -9 18 26"><path d="M4.9,4.7 4.79,4.58 4.48,4.3 4.04,3.95 3.53,3.64 2.99,3.45 2.5,3.5 1.83,3.85 1.24,4.28 0.75,4.8 0.37,5.4 0.11,6.07 0,6.8 0.04,7.51 0.23,8.18 0.56,8.79 1,9.31 1.55,9.73 2.2,10 2.8,9.98 3.41,9.68 3.98,9.22 4.46,8.74 4.78,8.36 4.9,8.2 M4.9,0 5,10"/></svg></figure>
<figure><figcaption><b>e</b></figcaption><svg viewBox="-4 -9 18 26"><path d="M0.2,6.9 0.55,6.86 1.42,6.74 2.55,6.6 3.68,6.46 4.55,6.34 4.9,6.3 4.82,6.09 4.6,5.55 4.25,4.86 3.79,4.18 3.23,3.67 2.6,3.5 1.88,3.67 1.25,4.05 0.73,4.57 0.34,5.22 0.09,5.94 0,6.7 0.1,7.43 0.37,8.09 0.78,8.66 1.31,9.17 1.93,9.61 2.6,10 3.03,10.08 3.51,9.97 3.99,9.75 4.4,9.5 4.69,9.29 4.8,9.2"/></svg></figure>
<figure><figcaption><b>f</b></figcaption><svg viewBox="-4 -9 18 26"><path d="M4.2,0.4 4.13,0.35 3.93,0.23 3.66,0.08 3.36,-0.04 3.06,-0.08 2.8,0 2.42,0.31 2.1,0.66 1.84,1.04 1.64,1.46 1.5,1.91 1.4,2.4 1.26,3.93 1.23,5.61 1.25,7.24 1.31,8.65 1.37,9.63 1.4,10 M0,4.2 3.8,4"/></svg></figure>
<figure><figcaption><b>g</b></figcaption><svg viewBox="-4 -9 18 26"><path d="M4.9,4.6 4.79,4.49 4.48,4.24 4.04,3.92 3.53,3.63 2.99,3.46 2.5,3.5 1.85,3.8 1.27,4.19 0.77,4.65 0.38,5.2 0.12,5.81 0,6.5 0.05,7.16 0.25,7.78 0.58,8.33 1.03,8.8 1.58,9.17 2.2,9.4 2.8,9.37 3.41,9.08 3.98,8.66 4.45,8.2 4.78,7.85 4.9,7.7 M4.9,3.6 4.94,3.94 5.04,4.86 5.13,6.16 5.17,7.67 5.11,9.21 4.9,10.6 4.71,11.16 4.43,11.66 4.07,12.09 3.65,12.46 3.15,12.76 2.6,13 2.15,13.04 1.67,12.92 1.19,12.71 0.79,12.47 0.51,12.28 0.4,12.2"/></svg></figure>
<figure><figcaption><b>h</b></figcaption><svg viewBox="-4 -9 18 26"><path d="M0,0 0,10 M0,6 0.11,5.82 0.4,5.38 0.84,4.79 1.4,4.2 2.03,3.73 2.7,3.5 3.18,3.55 3.59,3.78 3.93,4.14 4.2,4.59 4.42,5.09 4.6,5.6 4.77,6.47 4.84,7.43 4.83,8.38 4.78,9.21 4.73,9.78 4.7,10"/></svg></figure>
<figure><figcaption><b>i</b></figcaption><svg viewBox="-4 -9 18 26"><path d="M0,3.9 0,10 M0,0.7 0.1,0.9"/></svg></figure>
<figure><figcaption><b>j</b></figcaption><svg viewBox="-4 -9 18 26"><path d="M2.2,3.9 2.22,4.24 2.26,5.16 2.31,6.47 2.33,8 2.3,9.57 2.2,11 2.14,11.38 2.04,11.73 1.9,12.06 1.71,12.36 1.48,12.64 1.2,12.9 0.99,12.99 0.74,13 0.47,12.96 0.23,12.89 0.06,12.83 0,12.8 M2.2,0.7 2.3,0.9"/></svg></figure>
<figure><figcaption><b>k</b></figcaption><svg viewBox="-4 -9 18 26"><path d="M0,0 0,10 M4.2,3.6 0.1,7.2 M1.5,6.2 4.6,10"/></svg></figure>
<figure><figcaption><b>l</b></figcaption><svg viewBox="-4 -9 18 26"><path d="M0,0 -0.03,0.41 -0.08,1.49 -0.14,3.04 -0.16,4.85 -0.13,6.71 0,8.4 0.12,8.77 0.35,9.14 0.63,9.48 0.91,9.75 1.12,9.93 1.2,10"/></svg></figure>
<figure><figcaption><b>m</b></figcaption><svg viewBox="-4 -9 18 26"><path d="M0,3.6 0,10 M0,5.8 0.08,5.64 0.31,5.22 0.66,4.68 1.11,4.14 1.63,3.7 2.2,3.5 2.63,3.56 2.98,3.78 3.27,4.13 3.49,4.56 3.67,5.03 3.8,5.5 3.94,6.35 3.97,7.3 3.95,8.23 3.89,9.03 3.83,9.59 3.8,9.8 M3.8,5.8 3.88,5.64 4.11,5.22 4.46,4.68 4.91,4.14 5.43,3.7 6,3.5 6.43,3.56 6.78,3.78 7.06,4.13 7.29,4.56 7.46,5.03 7.6,5.5 7.75,6.39 7.81,7.38 7.81,8.35 7.77,9.19 7.72,9.78 7.7,10"/></svg></figure>
<figure><figcaption><b>n</b></figcaption><svg viewBox="-4 -9 18 26"><path d="M0,3.6 0,10 M0,6 0.11,5.82 0.4,5.38 0.84,4.79 1.4,4.2 2.03,3.73 2.7,3.5 3.18,3.55 3.59,3.78 3.93,4.14 4.2,4.59 4.42,5.09 4.6,5.6 4.77,6.47 4.84,7.43 4.83,8.38 4.78,9.21 4.73,9.78 4.7,10"/></svg></figure>
<figure><figcaption><b>o</b></figcaption><svg viewBox="-4 -9 18 26"><path d="M5.2,6.75 5.11,7.59 4.85,8.38 4.44,9.05 3.9,9.56 3.27,9.89 2.6,10 1.93,9.89 1.3,9.56 0.76,9.05 0.35,8.38 0.09,7.59 0,6.75 0.09,5.91 0.35,5.13 0.76,4.45 1.3,3.94 1.93,3.61 2.6,3.5 3.27,3.61 3.9,3.94 4.44,4.45 4.85,5.12 5.11,5.91 5.2,6.75"/></svg></figure>
<figure><figcaption><b>p</b></figcaption><svg viewBox="-4 -9 18 26"><path d="M0,3.6 0,13 M0,5.4 0.11,5.24 0.42,4.84 0.87,4.34 1.41,3.86 2.01,3.54 2.6,3.5 3.28,3.76 3.86,4.17 4.34,4.68 4.7,5.3 4.92,5.97 5,6.7 4.92,7.43 4.68,8.09 4.32,8.69 3.84,9.21 3.26,9.65 2.6,10 2.08,10.06 1.5,9.9 0.94,9.61 0.46,9.28 0.13,9.01 0,8.9"/></svg></figure>
<figure><figcaption><b>q</b></figcaption><svg viewBox="-4 -9 18 26"><path d="M4.9,4.7 4.79,4.58 4.48,4.3 4.04,3.95 3.53,3.64 2.99,3.45 2.5,3.5 1.83,3.85 1.24,4.28 0.75,4.8 0.37,5.4 0.11,6.07 0,6.8 0.04,7.51 0.23,8.18 0.56,8.79 1,9.31 1.55,9.73 2.2,10 2.8,9.98 3.41,9.68 3.98,9.22 4.46,8.74 4.78,8.36 4.9,8.2 M4.9,3.6 4.9,13 6,12.2"/></svg></figure>
<figure><figcaption><b>r</b></figcaption><svg viewBox="-4 -9 18 26"><path d="M0,3.6 0,10 M0,6.3 0.08,6.15 0.29,5.77 0.62,5.25 1.03,4.67 1.5,4.12 2,3.7 2.31,3.6 2.68,3.6 3.05,3.67 3.38,3.77 3.61,3.86 3.7,3.9"/></svg></figure>
<figure><figcaption><b>s</b></figcaption><svg viewBox="-4 -9 18 26"><path d="M4,4.1 3.91,4.04 3.68,3.91 3.36,3.74 2.97,3.58 2.57,3.49 2.2,3.5 1.76,3.62 1.32,3.78 0.92,3.99 0.6,4.26 0.38,4.59 0.3,5 0.39,5.41 0.63,5.72 0.98,5.97 1.39,6.19 1.81,6.42 2.2,6.7 2.6,6.98 3.04,7.21 3.47,7.43 3.84,7.67 4.1,7.98 4.2,8.4 4.12,8.83 3.89,9.19 3.55,9.48 3.13,9.71 2.67,9.88 2.2,10 1.75,10.01 1.26,9.9 0.79,9.72 0.38,9.52 0.1,9.36 0,9.3"/></svg></figure>
<figure><figcaption><b>t</b></figcaption><svg viewBox="-4 -9 18 26"><path d="M1.5,1 1.48,1.35 1.43,2.28 1.38,3.61 1.36,5.16 1.39,6.75 1.5,8.2 1.57,8.58 1.68,8.92 1.83,9.24 2.04,9.53 2.29,9.78 2.6,10 2.85,10.06 3.13,10.01 3.41,9.9 3.66,9.76 3.83,9.65 3.9,9.6 M0,3.9 3.8,3.7"/></svg></figure>
<figure><figcaption><b>u</b></figcaption><svg viewBox="-4 -9 18 26"><path d="M0,3.6 -0.03,3.82 -0.08,4.4 -0.13,5.22 -0.14,6.17 -0.08,7.13 0.1,8 0.28,8.49 0.5,8.97 0.78,9.4 1.12,9.74 1.53,9.95 2,10 2.65,9.78 3.25,9.33 3.79,8.76 4.22,8.2 4.5,7.77 4.6,7.6 M4.6,3.6 4.8,10"/></svg></figure>
<figure><figcaption><b>v</b></figcaption><svg viewBox="-4 -9 18 26"><path d="M0,3.6 2.5,10 5,3.6"/></svg></figure>
<figure><figcaption><b>w</b></figcaption><svg viewBox="-4 -9 18 26"><path d="M0,3.6 1.9,10 3.9,5 5.9,10 7.8,3.6"/></svg></figure>
<figure><figcaption><b>x</b></figcaption><svg viewBox="-4 -9 18 26"><path d="M0,3.6 4.8,10 M4.8,3.6 0,10"/></svg></figure>
<figure><figcaption><b>y</b></figcaption><svg viewBox="-4 -9 18 26"><path d="M0,3.6 2.6,9.6 M5.1,3.6 4.99,3.96 4.68,4.9 4.23,6.25 3.67,7.8 3.04,9.38 2.4,10.8 2.08,11.3 1.66,11.81 1.22,12.27 0.81,12.65 0.51,12.91 0.4,13"/></svg></figure>
<figure><figcaption><b>z</b></figcaption><svg viewBox="-4 -9 18 26"><path d="M0.2,3.6 4.5,3.6 0,10 4.7,10"/></svg></figure>
<figure><figcaption><b>ı</b></figcaption><svg viewBox="-4 -9 18 26"><path d="M0,3.9 0,10"/></svg></figure>
<figure><figcaption><b>ß</b></figcaption><svg viewBox="-4 -9 18 26"><path d="M0,10 -0.04,9.64 -0.12,8.67 -0.19,7.3 -0.21,5.7 -0.13,4.07 0.1,2.6 0.29,1.99 0.55,1.41 0.89,0.9 1.3,0.48 1.81,0.17 2.4,0 2.91,0.03 3.38,0.22 3.79,0.55 4.11,0.98 4.32,1.48 4.4,2 4.25,2.61 3.88,3.21 3.4,3.76 2.92,4.2 2.55,4.49 2.4,4.6 2.59,4.7 3.07,4.96 3.71,5.38 4.38,5.91 4.96,6.52 5.3,7.2 5.35,7.72 5.23,8.19 4.98,8.63 4.63,9.05 4.23,9.43 3.8,9.8 3.52,9.93 3.18,9.97 2.83,9.94 2.51,9.88 2.29,9.83 2.2,9.8"/></svg></figure>
<figure><figcaption><b>ø</b></figcaption><svg viewBox="-4 -9 18 26"><path d="M5.2,6.75 5.11,7.59 4.85,8.38 4.44,9.05 3.9,9.56 3.27,9.89 2.6,10 1.93,9.89 1.3,9.56 0.76,9.05 0.35,8.38 0.09,7.59 0,6.75 0.09,5.91 0.35,5.13 0.76,4.45 1.3,3.94 1.93,3.61 2.6,3.5 3.27,3.61 3.9,3.94 4.44,4.45 4.85,5.12 5.11,5.91 5.2,6.75 M5,2.8 0.2,10.7"/></svg></figure>
<figure><figcaption><b>Ø</b></figcaption><svg viewBox="-4 -9 18 26"><path d="M7.6,5 7.47,6.29 7.09,7.5 6.49,8.54 5.7,9.33 4.78,9.83 3.8,10 2.82,9.83 1.9,9.33 1.11,8.54 0.51,7.5 0.13,6.29 0,5 0.13,3.71 0.51,2.5 1.11,1.46 1.9,0.67 2.82,0.17 3.8,0 4.78,0.17 5.7,0.67 6.49,1.46 7.09,2.5 7.47,3.71 7.6,5 M7.2,-0.4 0.4,10.4"/></svg></figure>
<figure><figcaption><b>ł</b></figcaption><svg viewBox="-4 -9 18 26"><path d="M1.6,0 1.6,10 M0,6 3.2,3.8"/></svg></figure>
<figure><figcaption><b>Ł</b></figcaption><svg viewBox="-4 -9 18 26"><path d="M1.2,0 1.2,10 6.2,10 M0,6.2 3.8,3.8"/></svg></figure>
<figure><figcaption><b>æ</b></figcaption><svg viewBox="-4 -9 18 26"><path d="M0.5,4.2 0.6,4.12 0.85,3.93 1.21,3.7 1.62,3.51 2.04,3.41 2.4,3.5 2.92,3.96 3.36,4.58 3.71,5.26 3.98,5.87 4.14,6.33 4.2,6.5 3.95,6.53 3.31,6.63 2.43,6.82 1.49,7.13 0.62,7.58 0,8.2 -0.1,8.64 0.07,9.1 0.44,9.52 0.94,9.84 1.48,10.02 2,10 2.62,9.65 3.16,9.05 3.6,8.36 3.92,7.69 4.13,7.2 4.2,7 M4.2,6.7 4.53,6.67 5.34,6.6 6.4,6.5 7.46,6.4 8.27,6.33 8.6,6.3 8.53,6.08 8.34,5.55 8.03,4.86 7.62,4.17 7.1,3.67 6.5,3.5 5.83,3.68 5.26,4.06 4.81,4.6 4.47,5.25 4.27,5.97 4.2,6.7 4.28,7.41 4.51,8.05 4.86,8.63 5.33,9.15 5.88,9.6 6.5,10 6.91,10.08 7.37,9.98 7.82,9.75 8.22,9.5 8.49,9.29 8.6,9.2"/></svg></figure>
<h2>Digits</h2>
<figure><figcaption><b>0</b></figcaption><svg viewBox="-4 -9 18 26"><path d="M5.6,5 5.5,6.29 5.22,7.5 4.78,8.54 4.2,9.33 3.52,9.83 2.8,10 2.08,9.83 1.4,9.33 0.82,8.54 0.38,7.5 0.1,6.29 0,5 0.1,3.71 0.38,2.5 0.82,1.46 1.4,0.67 2.08,0.17 2.8,0 3.52,0.17 4.2,0.67 4.78,1.46 5.22,2.5 5.5,3.71 5.6,5"/></svg></figure>
<figure><figcaption><b>1</b></figcaption><svg viewBox="-4 -9 18 26"><path d="M0,2.2 2.4,0 2.4,10"/></svg></figure>
<figure><figcaption><b>2</b></figcaption><svg viewBox="-4 -9 18 26"><path d="M0.2,1.8 0.31,1.66 0.6,1.3 1.03,0.84 1.55,0.4 2.12,0.08 2.7,0 3.31,0.16 3.86,0.44 4.34,0.84 4.71,1.32 4.98,1.88 5.1,2.5 5.06,3.24 4.86,3.89 4.53,4.5 4.11,5.09 3.66,5.68 3.2,6.3 2.61,7.09 1.92,7.92 1.22,8.71 0.6,9.37 0.17,9.83 0,10 0.41,10 1.43,10 2.75,10 4.07,10 5.09,10 5.5,10"/></svg></figure>
<figure><figcaption><b>3</b></figcaption><svg viewBox="-4 -9 18 26"><path d="M0.3,1 0.41,0.91 0.72,0.69 1.15,0.41 1.66,0.15 2.2,-0.01 2.7,0 3.26,0.18 3.8,0.45 4.28,0.78 4.65,1.19 4.87,1.66 4.9,2.2 4.61,2.87 4.06,3.47 3.37,3.98 2.71,4.36 2.2,4.61 2,4.7 2.23,4.78 2.82,5.01 3.59,5.38 4.37,5.88 5,6.49 5.3,7.2 5.25,7.87 4.97,8.46 4.52,8.96 3.94,9.39 3.28,9.73 2.6,10 2.07,10.04 1.49,9.89 0.93,9.62 0.46,9.33 0.12,9.1 0,9"/></svg></figure>
<figure><figcaption><b>4</b></figcaption><svg viewBox="-4 -9 18 26"><path d="M4.4,10 4.4,0 0,7 6,7"/></svg></figure>
<figure><figcaption><b>5</b></figcaption><svg viewBox="-4 -9 18 26"><path d="M5,0 4.69,0 3.91,0 2.9,0 1.89,0 1.11,0 0.8,0 0.77,0.33 0.7,1.17 0.6,2.25 0.5,3.33 0.43,4.17 0.4,4.5 0.53,4.43 0.86,4.28 1.33,4.09 1.88,3.95 2.42,3.89 2.9,4 3.52,4.33 4.09,4.72 4.6,5.16 4.99,5.67 5.23,6.24 5.3,6.9 5.17,7.62 4.88,8.25 4.45,8.81 3.91,9.28 3.29,9.68 2.6,10 2.07,10.06 1.5,9.91 0.94,9.64 0.46,9.34 0.13,9.1 0,9"/></svg></figure>
<figure><figcaption><b>6</b></figcaption><svg viewBox="-4 -9 18 26"><path d="M4.4,0 4.22,0.09 3.77,0.35 3.14,0.74 2.45,1.23 1.8,1.8 1.3,2.4 0.85,3.14 0.47,3.87 0.18,4.61 -0.01,5.37 -0.08,6.16 0,7 0.19,7.73 0.49,8.42 0.89,9.03 1.4,9.52 2,9.86 2.7,10 3.38,9.91 3.98,9.61 4.5,9.15 4.91,8.57 5.18,7.9 5.3,7.2 5.24,6.56 5.02,5.97 4.66,5.45 4.18,5.02 3.62,4.7 3,4.5 2.38,4.54 1.75,4.84 1.15,5.26 0.66,5.71 0.32,6.06 0.2,6.2"/></svg></figure>
<figure><figcaption><b>7</b></figcaption><svg viewBox="-4 -9 18 26"><path d="M0,0 5.5,0 1.8,10"/></svg></figure>
<figure><figcaption><b>8</b></figcaption><svg viewBox="-4 -9 18 26"><path d="M5,2.3 4.92,2.9 4.69,3.45 4.33,3.93 3.85,4.29 3.3,4.52 2.7,4.6 2.1,4.52 1.55,4.29 1.07,3.93 0.71,3.45 0.48,2.9 0.4,2.3 0.48,1.7 0.71,1.15 1.07,0.67 1.55,0.31 2.1,0.08 2.7,0 3.3,0.08 3.85,0.31 4.33,0.67 4.69,1.15 4.92,1.7 5,2.3 M5.4,7.3 5.31,8 5.04,8.65 4.61,9.21 4.05,9.64 3.4,9.91 2.7,10 2,9.91 1.35,9.64 0.79,9.21 0.36,8.65 0.09,8 0,7.3 0.09,6.6 0.36,5.95 0.79,5.39 1.35,4.96 2,4.69 2.7,4.6 3.4,4.69 4.05,4.96 4.61,5.39 5.04,5.95 5.31,6.6 5.4,7.3"/></svg></figure>
<figure><figcaption><b>9</b></figcaption><svg viewBox="-4 -9 18 26"><path d="M5.2,3.8 5.08,3.95 4.74,4.32 4.25,4.79 3.66,5.24 3.03,5.55 2.4,5.6 1.75,5.4 1.17,5.06 0.68,4.61 0.3,4.07 0.07,3.46 0,2.8 0.11,2.1 0.38,1.43 0.79,0.85 1.31,0.39 1.92,0.09 2.6,0 3.3,0.14 3.89,0.48 4.39,0.97 4.79,1.59 5.09,2.28 5.3,3 5.42,3.83 5.4,4.61 5.26,5.37 5.02,6.11 4.69,6.85 4.3,7.6 3.85,8.2 3.25,8.76 2.6,9.26 2,9.65 1.57,9.91 1.4,10"/></svg></figure>
<h2>Marks</h2>
<figure><figcaption><b>&</b></figcaption><svg viewBox="-4 -9 18 26"><path d="M7.2,10 7,9.8 6.46,9.25 5.7,8.46 4.83,7.52 3.96,6.54 3.2,5.6 2.76,5.05 2.33,4.53 1.94,4.01 1.62,3.47 1.4,2.87 1.3,2.2 1.34,1.69 1.5,1.19 1.75,0.75 2.1,0.38 2.52,0.12 3,0 3.46,0.05 3.88,0.25 4.23,0.57 4.5,0.97 4.67,1.43 4.7,1.9 4.56,2.49 4.29,2.98 3.92,3.41 3.49,3.82 3.03,4.24 2.6,4.7 2.09,5.2 1.52,5.63 0.96,6.03 0.47,6.45 0.13,6.96 0,7.6 0.1,8.22 0.39,8.75 0.82,9.21 1.35,9.57 1.96,9.84 2.6,10 3.12,10.01 3.59,9.88 4.03,9.63 4.43,9.29 4.82,8.91 5.2,8.5 5.64,7.94 6.04,7.27 6.38,6.59 6.66,5.99 6.84,5.56 6.9,5.4"/></svg></figure>
<figure><figcaption><b>.</b></figcaption><svg viewBox="-4 -9 18 26"><path d="M0,9.7 0.2,9.9"/></svg></figure>
<figure><figcaption><b>·</b></figcaption><svg viewBox="-4 -9 18 26"><path d="M0,5.2 0.2,5.4"/></svg></figure>
<figure><figcaption><b>‧</b></figcaption><svg viewBox="-4 -9 18 26"><path d="M0,5.2 0.2,5.4"/></svg></figure>
<figure><figcaption><b>∙</b></figcaption><svg viewBox="-4 -9 18 26"><path d="M0,5.2 0.2,5.4"/></svg></figure>
<figure><figcaption><b>⋅</b></figcaption><svg viewBox="-4 -9 18 26"><path d="M0,5.2 0.2,5.4"/></svg></figure>
<figure><figcaption><b>,</b></figcaption><svg viewBox="-4 -9 18 26"><path d="M0.8,9.4 0,11.6"/></svg></figure>
<figure><figcaption><b>:</b></figcaption><svg viewBox="-4 -9 18 26"><path d="M0,4.4 0.2,4.6 M0,9.7 0.2,9.9"/></svg></figure>
<figure><figcaption><b>;</b></figcaption><svg viewBox="-4 -9 18 26"><path d="M0.7,4.4 0.9,4.6 M0.8,9.4 0,11.6"/></svg></figure>
<figure><figcaption><b>!</b></figcaption><svg viewBox="-4 -9 18 26"><path d="M0.3,0 0.1,6.6 M0,9.7 0.2,9.9"/></svg></figure>
<figure><figcaption><b>?</b></figcaption><svg viewBox="-4 -9 18 26"><path d="M0,1.6 0.1,1.47 0.39,1.16 0.8,0.75 1.31,0.35 1.85,0.07 2.4,0 2.97,0.13 3.5,0.38 3.97,0.71 4.34,1.14 4.59,1.64 4.7,2.2 4.61,2.76 4.32,3.22 3.9,3.61 3.43,3.99 2.97,4.4 2.6,4.9 2.46,5.24 2.35,5.63 2.28,6.02 2.23,6.37 2.21,6.61 2.2,6.7 M2.1,9.7 2.3,9.9"/></svg></figure>
<figure><figcaption><b>'</b></figcaption><svg viewBox="-4 -9 18 26"><path d="M0.5,0 0,2.6"/></svg></figure>
<figure><figcaption><b>’</b></figcaption><svg viewBox="-4 -9 18 26"><path d="M0.5,0 0,2.6"/></svg></figure>
<figure><figcaption><b>‘</b></figcaption><svg viewBox="-4 -9 18 26"><path d="M0.5,0 0,2.6"/></svg></figure>
<figure><figcaption><b>"</b></figcaption><svg viewBox="-4 -9 18 26"><path d="M0.4,0 0,2.6 M2.8,0 2.4,2.6"/></svg></figure>
<figure><figcaption><b>“</b></figcaption><svg viewBox="-4 -9 18 26"><path d="M0.4,0 0,2.6 M2.8,0 2.4,2.6"/></svg></figure>
<figure><figcaption><b>”</b></figcaption><svg viewBox="-4 -9 18 26"><path d="M0.4,0 0,2.6 M2.8,0 2.4,2.6"/></svg></figure>
<figure><figcaption><b>-</b></figcaption><svg viewBox="-4 -9 18 26"><path d="M0,6.3 3.2,6.1"/></svg></figure>
<figure><figcaption><b>–</b></figcaption><svg viewBox="-4 -9 18 26"><path d="M0,6.3 6.5,6.1"/></svg></figure>
<figure><figcaption><b>—</b></figcaption><svg viewBox="-4 -9 18 26"><path d="M0,6.3 6.5,6.1"/></svg></figure>
<figure><figcaption><b>(</b></figcaption><svg viewBox="-4 -9 18 26"><path d="M2.2,-0.4 2.04,-0.12 1.63,0.61 1.1,1.68 0.57,2.93 0.16,4.25 0,5.5 0.16,6.75 0.57,8.07 1.1,9.32 1.63,10.39 2.04,11.12 2.2,11.4"/></svg></figure>
<figure><figcaption><b>)</b></figcaption><svg viewBox="-4 -9 18 26"><path d="M0,-0.4 0.16,-0.12 0.57,0.61 1.1,1.68 1.63,2.93 2.04,4.25 2.2,5.5 2.04,6.75 1.63,8.07 1.1,9.32 0.57,10.39 0.16,11.12 0,11.4"/></svg></figure>
<figure><figcaption><b>/</b></figcaption><svg viewBox="-4 -9 18 26"><path d="M4,-0.3 0,10.6"/></svg></figure>
<figure><figcaption><b>+</b></figcaption><svg viewBox="-4 -9 18 26"><path d="M0,5.6 5,5.6 M2.5,3 2.5,8.2"/></svg></figure>
<figure><figcaption><b>%</b></figcaption><svg viewBox="-4 -9 18 26"><path d="M3.2,2 3.15,2.52 2.99,3 2.73,3.41 2.4,3.73 2.01,3.93 1.6,4 1.19,3.93 0.8,3.73 0.47,3.41 0.21,3 0.05,2.52 0,2 0.05,1.48 0.21,1 0.47,0.59 0.8,0.27 1.19,0.07 1.6,0 2.01,0.07 2.4,0.27 2.73,0.59 2.99,1 3.15,1.48 3.2,2 M8,8 7.95,8.52 7.79,9 7.53,9.41 7.2,9.73 6.81,9.93 6.4,10 5.99,9.93 5.6,9.73 5.27,9.41 5.01,9 4.85,8.52 4.8,8 4.85,7.48 5.01,7 5.27,6.59 5.6,6.27 5.99,6.07 6.4,6 6.81,6.07 7.2,6.27 7.53,6.59 7.79,7 7.95,7.48 8,8 M6.8,0 1.2,10"/></svg></figure>
<figure><figcaption><b>♥</b></figcaption><svg viewBox="-4 -9 18 26"><path d="M4.5,10 4.28,9.79 3.72,9.21 2.93,8.37 2.07,7.35 1.24,6.27 0.6,5.2 0.35,4.64 0.18,4.07 0.09,3.5 0.09,2.94 0.19,2.37 0.4,1.8 0.64,1.45 0.96,1.18 1.34,0.99 1.75,0.89 2.18,0.9 2.6,1 3.11,1.32 3.56,1.81 3.95,2.35 4.24,2.87 4.43,3.25 4.5,3.4 4.57,3.25 4.76,2.87 5.05,2.35 5.44,1.81 5.89,1.32 6.4,1 6.82,0.9 7.25,0.89 7.66,0.99 8.04,1.18 8.36,1.45 8.6,1.8 8.81,2.37 8.91,2.94 8.91,3.5 8.82,4.07 8.65,4.64 8.4,5.2 7.76,6.27 6.93,7.35 6.07,8.37 5.28,9.21 4.72,9.79 4.5,10"/></svg></figure>
<figure><figcaption><b>❤</b></figcaption><svg viewBox="-4 -9 18 26"><path d="M4.5,10 4.28,9.79 3.72,9.21 2.93,8.37 2.07,7.35 1.24,6.27 0.6,5.2 0.35,4.64 0.18,4.07 0.09,3.5 0.09,2.94 0.19,2.37 0.4,1.8 0.64,1.45 0.96,1.18 1.34,0.99 1.75,0.89 2.18,0.9 2.6,1 3.11,1.32 3.56,1.81 3.95,2.35 4.24,2.87 4.43,3.25 4.5,3.4 4.57,3.25 4.76,2.87 5.05,2.35 5.44,1.81 5.89,1.32 6.4,1 6.82,0.9 7.25,0.89 7.66,0.99 8.04,1.18 8.36,1.45 8.6,1.8 8.81,2.37 8.91,2.94 8.91,3.5 8.82,4.07 8.65,4.64 8.4,5.2 7.76,6.27 6.93,7.35 6.07,8.37 5.28,9.21 4.72,9.79 4.5,10"/></svg></figure>
<h2>Accents, each on an a</h2>
<figure><figcaption><b>à</b><br>grave</figcaption><svg viewBox="-4 -9 18 26"><path d="M4.8,4.5 4.69,4.4 4.41,4.15 4,3.86 3.53,3.59 3.04,3.44 2.6,3.5 1.93,3.87 1.33,4.31 0.82,4.82 0.42,5.4 0.14,6.06 0,6.8 0.02,7.5 0.19,8.18 0.49,8.8 0.92,9.33 1.46,9.74 2.1,10 2.72,9.96 3.34,9.62 3.9,9.11 4.37,8.59 4.68,8.17 4.8,8 M4.8,3.6 5.1,10 M1.55,-0.36 3.25,1.24"/></svg></figure>
<figure><figcaption><b>á</b><br>acute</figcaption><svg viewBox="-4 -9 18 26"><path d="M4.8,4.5 4.69,4.4 4.41,4.15 4,3.86 3.53,3.59 3.04,3.44 2.6,3.5 1.93,3.87 1.33,4.31 0.82,4.82 0.42,5.4 0.14,6.06 0,6.8 0.02,7.5 0.19,8.18 0.49,8.8 0.92,9.33 1.46,9.74 2.1,10 2.72,9.96 3.34,9.62 3.9,9.11 4.37,8.59 4.68,8.17 4.8,8 M4.8,3.6 5.1,10 M3.55,-0.36 1.85,1.24"/></svg></figure>
<figure><figcaption><b>â</b><br>circumflex</figcaption><svg viewBox="-4 -9 18 26"><path d="M4.8,4.5 4.69,4.4 4.41,4.15 4,3.86 3.53,3.59 3.04,3.44 2.6,3.5 1.93,3.87 1.33,4.31 0.82,4.82 0.42,5.4 0.14,6.06 0,6.8 0.02,7.5 0.19,8.18 0.49,8.8 0.92,9.33 1.46,9.74 2.1,10 2.72,9.96 3.34,9.62 3.9,9.11 4.37,8.59 4.68,8.17 4.8,8 M4.8,3.6 5.1,10 M0.95,1.24 2.55,-0.36 4.15,1.24"/></svg></figure>
<figure><figcaption><b>ã</b><br>tilde</figcaption><svg viewBox="-4 -9 18 26"><path d="M4.8,4.5 4.69,4.4 4.41,4.15 4,3.86 3.53,3.59 3.04,3.44 2.6,3.5 1.93,3.87 1.33,4.31 0.82,4.82 0.42,5.4 0.14,6.06 0,6.8 0.02,7.5 0.19,8.18 0.49,8.8 0.92,9.33 1.46,9.74 2.1,10 2.72,9.96 3.34,9.62 3.9,9.11 4.37,8.59 4.68,8.17 4.8,8 M4.8,3.6 5.1,10 M0.45,1.14 0.49,1.07 0.61,0.88 0.79,0.64 1.02,0.4 1.28,0.21 1.55,0.14 1.93,0.21 2.25,0.4 2.55,0.64 2.85,0.88 3.17,1.07 3.55,1.14 3.82,1.07 4.08,0.88 4.31,0.64 4.49,0.4 4.61,0.21 4.65,0.14"/></svg></figure>
<figure><figcaption><b>ā</b><br>macron</figcaption><svg viewBox="-4 -9 18 26"><path d="M4.8,4.5 4.69,4.4 4.41,4.15 4,3.86 3.53,3.59 3.04,3.44 2.6,3.5 1.93,3.87 1.33,4.31 0.82,4.82 0.42,5.4 0.14,6.06 0,6.8 0.02,7.5 0.19,8.18 0.49,8.8 0.92,9.33 1.46,9.74 2.1,10 2.72,9.96 3.34,9.62 3.9,9.11 4.37,8.59 4.68,8.17 4.8,8 M4.8,3.6 5.1,10 M0.75,1.04 4.35,1.04"/></svg></figure>
<figure><figcaption><b>ă</b><br>breve</figcaption><svg viewBox="-4 -9 18 26"><path d="M4.8,4.5 4.69,4.4 4.41,4.15 4,3.86 3.53,3.59 3.04,3.44 2.6,3.5 1.93,3.87 1.33,4.31 0.82,4.82 0.42,5.4 0.14,6.06 0,6.8 0.02,7.5 0.19,8.18 0.49,8.8 0.92,9.33 1.46,9.74 2.1,10 2.72,9.96 3.34,9.62 3.9,9.11 4.37,8.59 4.68,8.17 4.8,8 M4.8,3.6 5.1,10 M0.95,-0.16 1.01,-0.06 1.19,0.2 1.46,0.54 1.79,0.88 2.16,1.14 2.55,1.24 2.94,1.14 3.31,0.88 3.64,0.54 3.91,0.2 4.09,-0.06 4.15,-0.16"/></svg></figure>
<figure><figcaption><b>ȧ</b><br>dot above</figcaption><svg viewBox="-4 -9 18 26"><path d="M4.8,4.5 4.69,4.4 4.41,4.15 4,3.86 3.53,3.59 3.04,3.44 2.6,3.5 1.93,3.87 1.33,4.31 0.82,4.82 0.42,5.4 0.14,6.06 0,6.8 0.02,7.5 0.19,8.18 0.49,8.8 0.92,9.33 1.46,9.74 2.1,10 2.72,9.96 3.34,9.62 3.9,9.11 4.37,8.59 4.68,8.17 4.8,8 M4.8,3.6 5.1,10 M2.55,0.84 2.65,1.04"/></svg></figure>
<figure><figcaption><b>ä</b><br>diaeresis</figcaption><svg viewBox="-4 -9 18 26"><path d="M4.8,4.5 4.69,4.4 4.41,4.15 4,3.86 3.53,3.59 3.04,3.44 2.6,3.5 1.93,3.87 1.33,4.31 0.82,4.82 0.42,5.4 0.14,6.06 0,6.8 0.02,7.5 0.19,8.18 0.49,8.8 0.92,9.33 1.46,9.74 2.1,10 2.72,9.96 3.34,9.62 3.9,9.11 4.37,8.59 4.68,8.17 4.8,8 M4.8,3.6 5.1,10 M1.15,0.84 1.25,1.04 M3.85,0.84 3.95,1.04"/></svg></figure>
<figure><figcaption><b>å</b><br>ring above</figcaption><svg viewBox="-4 -9 18 26"><path d="M4.8,4.5 4.69,4.4 4.41,4.15 4,3.86 3.53,3.59 3.04,3.44 2.6,3.5 1.93,3.87 1.33,4.31 0.82,4.82 0.42,5.4 0.14,6.06 0,6.8 0.02,7.5 0.19,8.18 0.49,8.8 0.92,9.33 1.46,9.74 2.1,10 2.72,9.96 3.34,9.62 3.9,9.11 4.37,8.59 4.68,8.17 4.8,8 M4.8,3.6 5.1,10 M3.85,0.14 3.81,0.45 3.68,0.74 3.47,0.99 3.2,1.18 2.89,1.3 2.55,1.34 2.21,1.3 1.9,1.18 1.63,0.99 1.42,0.74 1.29,0.45 1.25,0.14 1.29,-0.17 1.42,-0.46 1.63,-0.71 1.9,-0.9 2.21,-1.02 2.55,-1.06 2.89,-1.02 3.2,-0.9 3.47,-0.71 3.68,-0.46 3.81,-0.17 3.85,0.14"/></svg></figure>
<figure><figcaption><b>a̋</b><br>double acute</figcaption><svg viewBox="-4 -9 18 26"><path d="M4.8,4.5 4.69,4.4 4.41,4.15 4,3.86 3.53,3.59 3.04,3.44 2.6,3.5 1.93,3.87 1.33,4.31 0.82,4.82 0.42,5.4 0.14,6.06 0,6.8 0.02,7.5 0.19,8.18 0.49,8.8 0.92,9.33 1.46,9.74 2.1,10 2.72,9.96 3.34,9.62 3.9,9.11 4.37,8.59 4.68,8.17 4.8,8 M4.8,3.6 5.1,10 M2.15,-0.36 1.15,1.24 M4.55,-0.36 3.55,1.24"/></svg></figure>
<figure><figcaption><b>ǎ</b><br>caron</figcaption><svg viewBox="-4 -9 18 26"><path d="M4.8,4.5 4.69,4.4 4.41,4.15 4,3.86 3.53,3.59 3.04,3.44 2.6,3.5 1.93,3.87 1.33,4.31 0.82,4.82 0.42,5.4 0.14,6.06 0,6.8 0.02,7.5 0.19,8.18 0.49,8.8 0.92,9.33 1.46,9.74 2.1,10 2.72,9.96 3.34,9.62 3.9,9.11 4.37,8.59 4.68,8.17 4.8,8 M4.8,3.6 5.1,10 M0.95,-0.36 2.55,1.24 4.15,-0.36"/></svg></figure>
<figure><figcaption><b>a̒</b><br>turned comma above</figcaption><svg viewBox="-4 -9 18 26"><path d="M4.8,4.5 4.69,4.4 4.41,4.15 4,3.86 3.53,3.59 3.04,3.44 2.6,3.5 1.93,3.87 1.33,4.31 0.82,4.82 0.42,5.4 0.14,6.06 0,6.8 0.02,7.5 0.19,8.18 0.49,8.8 0.92,9.33 1.46,9.74 2.1,10 2.72,9.96 3.34,9.62 3.9,9.11 4.37,8.59 4.68,8.17 4.8,8 M4.8,3.6 5.1,10 M3.05,-0.36 2.25,1.24"/></svg></figure>
<figure><figcaption><b>ạ</b><br>dot below</figcaption><svg viewBox="-4 -9 18 26"><path d="M4.8,4.5 4.69,4.4 4.41,4.15 4,3.86 3.53,3.59 3.04,3.44 2.6,3.5 1.93,3.87 1.33,4.31 0.82,4.82 0.42,5.4 0.14,6.06 0,6.8 0.02,7.5 0.19,8.18 0.49,8.8 0.92,9.33 1.46,9.74 2.1,10 2.72,9.96 3.34,9.62 3.9,9.11 4.37,8.59 4.68,8.17 4.8,8 M4.8,3.6 5.1,10 M2.55,12.3 2.65,12.5"/></svg></figure>
<figure><figcaption><b>a̦</b><br>comma below</figcaption><svg viewBox="-4 -9 18 26"><path d="M4.8,4.5 4.69,4.4 4.41,4.15 4,3.86 3.53,3.59 3.04,3.44 2.6,3.5 1.93,3.87 1.33,4.31 0.82,4.82 0.42,5.4 0.14,6.06 0,6.8 0.02,7.5 0.19,8.18 0.49,8.8 0.92,9.33 1.46,9.74 2.1,10 2.72,9.96 3.34,9.62 3.9,9.11 4.37,8.59 4.68,8.17 4.8,8 M4.8,3.6 5.1,10 M2.85,12 2.15,13.4"/></svg></figure>
<figure><figcaption><b>a̧</b><br>cedilla</figcaption><svg viewBox="-4 -9 18 26"><path d="M4.8,4.5 4.69,4.4 4.41,4.15 4,3.86 3.53,3.59 3.04,3.44 2.6,3.5 1.93,3.87 1.33,4.31 0.82,4.82 0.42,5.4 0.14,6.06 0,6.8 0.02,7.5 0.19,8.18 0.49,8.8 0.92,9.33 1.46,9.74 2.1,10 2.72,9.96 3.34,9.62 3.9,9.11 4.37,8.59 4.68,8.17 4.8,8 M4.8,3.6 5.1,10 M2.75,10 2.74,10.09 2.7,10.31 2.65,10.6 2.6,10.89 2.56,11.11 2.55,11.2 2.65,11.24 2.88,11.35 3.18,11.51 3.46,11.72 3.65,11.95 3.65,12.2 3.4,12.5 3.02,12.72 2.58,12.86 2.17,12.95 1.87,12.99 1.75,13"/></svg></figure>
<figure><figcaption><b>ą</b><br>ogonek</figcaption><svg viewBox="-4 -9 18 26"><path d="M4.8,4.5 4.69,4.4 4.41,4.15 4,3.86 3.53,3.59 3.04,3.44 2.6,3.5 1.93,3.87 1.33,4.31 0.82,4.82 0.42,5.4 0.14,6.06 0,6.8 0.02,7.5 0.19,8.18 0.49,8.8 0.92,9.33 1.46,9.74 2.1,10 2.72,9.96 3.34,9.62 3.9,9.11 4.37,8.59 4.68,8.17 4.8,8 M4.8,3.6 5.1,10 M4.15,10 4.06,10.09 3.82,10.32 3.53,10.65 3.25,11.06 3.07,11.48 3.05,11.9 3.23,12.18 3.56,12.38 3.96,12.5 4.34,12.57 4.63,12.59 4.75,12.6"/></svg></figure>
<h2>Accents that take more care</h2>
<figure><figcaption><b>í</b><br>acute</figcaption><svg viewBox="-4 -9 18 26"><path d="M0,3.9 0,10 M1,0.1 -0.7,1.7"/></svg></figure>
<figure><figcaption><b>ģ</b><br>cedilla</figcaption><svg viewBox="-4 -9 18 26"><path d="M4.9,4.6 4.79,4.49 4.48,4.24 4.04,3.92 3.53,3.63 2.99,3.46 2.5,3.5 1.85,3.8 1.27,4.19 0.77,4.65 0.38,5.2 0.12,5.81 0,6.5 0.05,7.16 0.25,7.78 0.58,8.33 1.03,8.8 1.58,9.17 2.2,9.4 2.8,9.37 3.41,9.08 3.98,8.66 4.45,8.2 4.78,7.85 4.9,7.7 M4.9,3.6 4.94,3.94 5.04,4.86 5.13,6.16 5.17,7.67 5.11,9.21 4.9,10.6 4.71,11.16 4.43,11.66 4.07,12.09 3.65,12.46 3.15,12.76 2.6,13 2.15,13.04 1.67,12.92 1.19,12.71 0.79,12.47 0.51,12.28 0.4,12.2 M3.09,-0.34 2.29,1.26"/></svg></figure>
<figure><figcaption><b>ỵ</b><br>dot below</figcaption><svg viewBox="-4 -9 18 26"><path d="M0,3.6 2.6,9.6 M5.1,3.6 4.99,3.96 4.68,4.9 4.23,6.25 3.67,7.8 3.04,9.38 2.4,10.8 2.08,11.3 1.66,11.81 1.22,12.27 0.81,12.65 0.51,12.91 0.4,13 M2.55,15.3 2.65,15.5"/></svg></figure>
<figure><figcaption><b>ễ</b><br>circumflex, tilde</figcaption><svg viewBox="-4 -9 18 26"><path d="M0.2,6.9 0.55,6.86 1.42,6.74 2.55,6.6 3.68,6.46 4.55,6.34 4.9,6.3 4.82,6.09 4.6,5.55 4.25,4.86 3.79,4.18 3.23,3.67 2.6,3.5 1.88,3.67 1.25,4.05 0.73,4.57 0.34,5.22 0.09,5.94 0,6.7 0.1,7.43 0.37,8.09 0.78,8.66 1.31,9.17 1.93,9.61 2.6,10 3.03,10.08 3.51,9.97 3.99,9.75 4.4,9.5 4.69,9.29 4.8,9.2 M0.85,1.3 2.45,-0.3 4.05,1.3 M0.35,-2.6 0.39,-2.67 0.51,-2.86 0.69,-3.1 0.92,-3.34 1.18,-3.53 1.45,-3.6 1.83,-3.53 2.15,-3.34 2.45,-3.1 2.75,-2.86 3.07,-2.67 3.45,-2.6 3.72,-2.67 3.98,-2.86 4.21,-3.1 4.39,-3.34 4.51,-3.53 4.55,-3.6"/></svg></figure>
<figure><figcaption><b>Ậ</b><br>dot below, circumflex</figcaption><svg viewBox="-4 -9 18 26"><path d="M0,10 3.6,0 7.2,10 M1.3,6.8 5.9,6.6 M3.6,12.3 3.7,12.5 M2,-2.2 3.6,-3.8 5.2,-2.2"/></svg></figure>
<figure><figcaption><b>É</b><br>acute</figcaption><svg viewBox="-4 -9 18 26"><path d="M5.3,0 0,0 0,10 5.5,10 M0,4.9 4.4,4.8 M3.75,-3.8 2.05,-2.2"/></svg></figure>
