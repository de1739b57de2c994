<svg xmlns="http://www.w3.org/2000/svg" width="240" height="240" stroke-linecap="round">
  <path stroke="#fff" stroke-width="2" opacity=".09" d="M63 80h.1M29 187h.1M104 125h.1M42 26h.1M20 8h.1M105 143h.1M77 207h.1M198 18h.1M59 136h.1M140 95h.1M73 202h.1M47 214h.1M30 70h.1M57 9h.1M215 167h.1M209 69h.1M207 72h.1M52 45h.1M82 77h.1M163 225h.1M190 221h.1M220 228h.1M98 25h.1M219 158h.1M89 174h.1M102 132h.1M66 48h.1M66 124h.1M74 25h.1M212 224h.1M143 218h.1M79 4h.1M235 77h.1M149 183h.1M228 82h.1M220 198h.1M133 52h.1M108 111h.1M156 76h.1M113 118h.1M44 62h.1M81 69h.1M211 207h.1M14 23h.1M14 121h.1M163 74h.1M135 139h.1M168 123h.1M182 90h.1M40 175h.1M53 20h.1M108 236h.1M54 165h.1M164 115h.1M73 50h.1M94 114h.1M194 153h.1M85 165h.1M145 53h.1M234 85h.1M28 217h.1M18 184h.1M61 74h.1M198 152h.1M160 223h.1M63 34h.1M87 48h.1M77 120h.1M9 13h.1M94 181h.1M24 232h.1M76 191h.1M175 86h.1M7 85h.1M76 85h.1M42 201h.1M169 108h.1M223 225h.1M161 177h.1M212 22h.1M78 161h.1M52 231h.1M116 77h.1M37 67h.1M100 156h.1M43 87h.1M149 5h.1M96 14h.1M119 46h.1M96 203h.1M208 95h.1M77 149h.1M27 115h.1M56 111h.1M56 32h.1M18 18h.1M17 191h.1M46 155h.1M176 41h.1M158 13h.1M142 128h.1M152 66h.1M85 12h.1M34 216h.1M138 77h.1M201 107h.1M169 54h.1M125 54h.1M64 115h.1M108 128h.1M12 59h.1M110 116h.1M66 168h.1M230 112h.1M215 58h.1M130 51h.1M11 12h.1M68 67h.1M65 137h.1M56 200h.1M62 109h.1M225 69h.1M39 86h.1M16 231h.1M83 147h.1M32 148h.1M106 233h.1M170 170h.1M225 205h.1M186 193h.1"/>
  <path stroke="#000" stroke-width="3" opacity=".16" d="M13 129h.1M102 26h.1M113 56h.1M226 149h.1M233 45h.1M89 78h.1M171 123h.1M207 233h.1M167 83h.1M211 110h.1M138 58h.1M170 208h.1M178 208h.1M71 89h.1M103 130h.1M22 222h.1M74 163h.1M174 51h.1M14 104h.1M233 161h.1M35 199h.1M71 173h.1M222 18h.1M225 45h.1M179 165h.1M121 148h.1M123 194h.1M106 102h.1M58 207h.1M3 57h.1M43 6h.1M159 227h.1M68 32h.1M104 210h.1M200 203h.1M100 227h.1M59 143h.1M16 227h.1M54 44h.1M174 158h.1M87 212h.1M231 146h.1M201 203h.1M123 137h.1M115 9h.1M23 11h.1M181 155h.1M31 128h.1M146 224h.1M68 158h.1M201 38h.1M13 95h.1M23 199h.1M228 136h.1M234 5h.1M79 217h.1M91 214h.1M22 24h.1M142 119h.1M100 55h.1M204 82h.1M102 62h.1M197 127h.1M222 105h.1M27 22h.1M32 161h.1M207 229h.1M96 134h.1M114 109h.1M222 185h.1M201 116h.1M20 163h.1M228 53h.1M166 80h.1M217 125h.1M111 33h.1M207 145h.1M45 98h.1M226 44h.1M48 183h.1M41 86h.1M129 223h.1M89 69h.1M141 234h.1M4 184h.1M46 4h.1M168 82h.1M33 142h.1M31 127h.1M204 186h.1M156 126h.1M137 22h.1M136 65h.1M108 219h.1M78 94h.1M61 199h.1M49 224h.1M163 3h.1M176 16h.1M159 235h.1M83 142h.1M236 235h.1M122 203h.1M236 148h.1M81 225h.1M132 204h.1M115 159h.1M161 116h.1M103 39h.1M67 200h.1M155 95h.1M172 90h.1M37 113h.1M24 158h.1M39 175h.1M210 162h.1M48 76h.1M233 98h.1M53 150h.1M206 92h.1M175 161h.1M229 26h.1M22 106h.1M168 234h.1M48 87h.1M170 98h.1M86 47h.1M79 229h.1M8 157h.1M8 137h.1"/>
</svg>
