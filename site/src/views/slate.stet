import ../rules/wing { Wing }
import ./wing_art { WingArt }

const slab = """
  M-1900,-700 3000,-1900 11000,-1500 19000,-2200 30000,-1700 41000,-2200 50000,-1500
  54300,900 53900,5200 54700,9000 52000,14200 47500,16000 44000,18100 33000,18500
  25000,18000 14000,18600 5000,17800 -600,16400 -1500,11500 -2500,7000Z
  """

const cracks = """
  M54300,900 52400,1500 51500,700
  M52000,14200 49200,13700 47800,14600 45200,14400
  M-600,16400 900,15300 1200,13900
  """

// The fossil in its stone, to go inside an <svg>. The slate's number seeds the stone's grain.
pub view Slate(fossil: Wing, number: Int) {
  <filter id="cleft" x="0" y="0" width="1" height="1" color-interpolation-filters="sRGB">
    <feTurbulence type="fractalNoise" baseFrequency="0.00011 0.00042" numOctaves="5" seed={number}/>
    <feDiffuseLighting surfaceScale="260" lighting-color="#525f69">
      <feDistantLight azimuth="235" elevation="42"/>
    </feDiffuseLighting>
    <feComposite in2="SourceGraphic" operator="in"/>
  </filter>
  <path d={slab} fill="#171d21" transform="translate(450 750)"/>
  <path d={slab} fill="#252d33" transform="translate(200 380)"/>
  <path d={slab} fill="#39434b" filter="url(#cleft)"/>
  <path d={cracks} class="cracks"/>
  <g class="groove" transform="translate(45 70)"><WingArt wing={fossil}/></g>
  <g class="fossil"><WingArt wing={fossil}/></g>
}
