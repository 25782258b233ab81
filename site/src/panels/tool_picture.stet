// The picture on each tool's button.
import icons { Icon }
import ../point { Point }
import ../rules/plot { Crop }
import ../scene/garden { Rows }
import ../scene/house { Dwelling }
import ../scene/palm { Palm, Stance }
import ../tools { Tool }

pub view ToolPicture(tool: Tool) {
  match tool {
    :look => <Icon name={icons.eye}/>
    :channel => <svg viewBox="-40 -30 80 60" aria-hidden="true" stroke-linecap="round">
      <path d="M-26-15L26 15M0 0L-22 13" stroke="#d9b67e" stroke-width="18"/>
      <path d="M-26-15L26 15M0 0L-22 13" stroke="#2fb4d2" stroke-width="9"/>
    </svg>
    :barley => <CropPicture crop={:barley}/>
    :roses => <CropPicture crop={:roses}/>
    :melons => <CropPicture crop={:melons}/>
    :palm => <svg viewBox="-38 -70 80 72" aria-hidden="true">
      <Palm stance={Stance { foot: Point(0.0, 0.0), size: 1.0, lean: 0.0 }}/>
    </svg>
    :house => <svg viewBox="-40 -58 80 78" aria-hidden="true"><Dwelling family={:essafi}/></svg>
    :clear => <Icon name={icons.shovel}/>
    :sluice => <svg viewBox="-40 -34 80 60" aria-hidden="true" stroke-linecap="round">
      <path d="M-26-15L26 15" stroke="#d9b67e" stroke-width="18"/>
      <path d="M-26-15L0 0" stroke="#2fb4d2" stroke-width="9"/>
      <path d="M-13-11L13-26V-4L-13 11Z" fill="#b5552b"/>
      <path d="M-14 12V-17M14-4V-31" stroke="#5c3a1e" stroke-width="4"/>
    </svg>
  }
}

view CropPicture(crop: Crop) {
  <svg viewBox="-38 -29 76 56" aria-hidden="true">
    <path d="M0-22L37 0 0 22-37 0Z" fill="#8a623c"/>
    <Rows crop={crop}/>
  </svg>
}
