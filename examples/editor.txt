package base 1
  dir /bin
  dir /usr/bin
package base 2
  dir /usr/bin
  link /bin -> usr/bin

package editor 1.0
  file /usr/bin/edit
  file /usr/share/editor/help
package editor 2.0              # its help has moved to editor-doc
  file /usr/bin/edit
  conflicts tiny-edit
package editor-doc 2.0
  file /usr/share/editor/help
  replaces editor < 2.0

package tiny-edit 0.3
  file /bin/edit

installation stable
  has base 1
  has editor 1.0
  has tiny-edit 0.3

sequence careful from stable
  remove tiny-edit
  install base 2
  install editor-doc 2.0
  install editor 2.0

sequence base-first from stable
  install base 2
  remove tiny-edit

sequence editor-first from stable
  install editor 2.0
